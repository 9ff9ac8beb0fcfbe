// The moves that are open to the controller, each with what it would do.
import ./candidates { candidates }
import ./day { Flight, Name, Role }
import ./effects { Effect, passengers_on }
import ./forecast { Forecast }
import ./hours { minutes_over }
import ./moves { Move, Obstacle, Swap }
import ./scenario { Outcome, Scenario }
import ./swaps { with_swap }

// `departure` is when the flight in question would then leave.
pub data Offer { move: Move, departure: Int, effect: Effect }

// `in_return` is the first flight that the old worker would take, if the new one had any left.
pub data SwapOffer { worker: Name, offer: Offer, in_return: Flight? }

// Each other aircraft, or each other crew, is in one list or the other. The best swap comes first.
pub data SwapChoices { possible: List<SwapOffer> = [], refused: List<(Name, Obstacle)> = [] }

pub fn swap_choices(forecast: Forecast, role: Role, at: Size) -> SwapChoices {
  flight = forecast.legs[at].flight
  var choices = SwapChoices {}
  for worker in forecast.day.workers(role) {
    if worker == flight.worker(role) { continue }
    swap = Swap { role, flight: flight.number, worker }
    after = with_swap(forecast, swap) catch obstacle {
      choices.refused.push((worker, obstacle))
      continue
    }

    in_return = after.day.flights.first_where(
      it => it.worker(role) == flight.worker(role)
        and forecast.day.flight(it.number) is some(was)
        and was.worker(role) == worker
    )

    departure = departure_of(after, flight)
    offer = Offer { move: swap.as_move(), departure, effect: effects.between(forecast, after) }
    choices.possible.push(SwapOffer { worker, offer, in_return })
  }

  choices.possible.sort_by(choice => -choice.offer.effect.minutes_saved)
  choices
}

// The single moves, anywhere along its trail, that would bring the flight `at` within hours or get
// it away sooner, and that put no flight out of hours. Those that bring it within hours come first,
// then those that help it most, and then those that leave the fewest passengers behind.
pub fn suggestions(scenario: Scenario, now: Outcome, at: Size) -> List<Offer> {
  claim every offer in result { offer.effect.put_out_of_hours.is_empty() }

  (forecast, leg) = (now.forecast, now.forecast.legs[at])
  is_out_of_hours = minutes_over(forecast, leg) is not none
  var found = List<Offer>()
  for move in candidates(scenario, now, at) {
    after = match move.as_swap() {
      // A swap goes last, so the moves before it needn't be played again.
      some(swap) => Outcome {
        forecast: with_swap(forecast, swap) catch _ { continue },
        moves: (copy now.moves) + [move],
        lapsed: copy now.lapsed,
      }
      none => scenario.preview(move)
    }

    departure = departure_of(after.forecast, leg.flight)
    if departure < leg.departure or is_out_of_hours {
      found.push(Offer { move, departure, effect: effects.of_move(now, after) })
    }
  }

  found
    .filter(it => it.effect.put_out_of_hours.is_empty())
    .filter(it => it.brings_within_hours(leg.flight) or it.departure < leg.departure)
    .sorted_by(
      it => (
        not it.brings_within_hours(leg.flight),
        it.departure,
        passengers_on(it.effect.lost),
        -it.effect.minutes_saved,
      )
    )
}

pub fn Offer.brings_within_hours(self, flight: Flight) -> Bool {
  @effect.brought_within_hours.has(flight.number)
}

fn departure_of(after: Forecast, flight: Flight) -> Int {
  after.leg(flight.number)?.departure else panic("a move never drops a flight")
}
