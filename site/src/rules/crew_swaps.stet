// Swapping two crews. Aircraft stay with their flights.
import ./day { Airport, Crew, Day, Flight }
import ./forecast { Forecast, Leg }
import ./hours { is_out_of_hours, minutes_over }
import ./rotas { does_no_harm, is_reached, keeps_rotas }
import ./trades { Trade, is_last_meeting, is_trade_for, meeting, whereabouts }

// `flight` and `leg` are as they would be after the swap, and `place` is where the crew would be.
pub type Refusal =
  | same_crew
  | not_together
  | jump(flight: Flight, place: Airport?)
  | out_of_hours(leg: Leg, minutes: Int)

// Whether a flight has a crew that it didn't have before.
spec fn is_traded(before: Day, flight: Flight) -> Bool {
  before.flight(flight.number)?.crew != flight.crew
}

// Every traded flight leaves from where its new crew is, and lands within that crew's hours.
pub spec fn can_be_worked(before: Day, after: Forecast) -> Bool {
  every at, leg in after.legs {
    if is_traded(before, leg.flight) {
      is_reached(after.day, :crew, at) and not is_out_of_hours(after, leg)
    }
  }
}

// Whether the flight's own crew and a different one are together at its airport, and can work what
// they'd trade at the last such moment.
pub spec fn can_swap_for(forecast: Forecast, at: Size, other: Crew) -> Bool {
  require at < forecast.legs.size and forecast.day.crews.has(other)

  flight = forecast.legs[at].flight
  flight.crew != other.name and any moment: Int {
    trade = Trade { role: :crew, first: flight.crew, second: other.name, moment }
    is_last_meeting(forecast, :crew, at, other.name, moment)
      and whereabouts(forecast, :crew, flight.crew, moment) == flight.from
      and can_be_worked(forecast.day, Forecast.of(trade.make(forecast)))
  }
}

// Gives the flight `at` to another crew.
pub fn swap_for(forecast: Forecast, at: Size, other: Crew) -> Forecast {
  require at < forecast.legs.size
  proved require forecast.day.crews.has(other)
  claim never panics
  claim succeeds == can_swap_for(forecast, at, other)
  claim if succeeds { is_trade_for(forecast, :crew, at, other.name, result.day) }
  claim if succeeds {
    result.day.flights.has(Flight { ..forecast.legs[at].flight, crew: other.name })
  }

  claim if succeeds { can_be_worked(forecast.day, result) }
  claim if succeeds {
    does_no_harm(forecast.day, result.day) and keeps_rotas(forecast.day, result.day, :aircraft)
  }

  flight = forecast.legs[at].flight
  if flight.crew == other.name { fail Refusal.same_crew }
  moment = meeting(forecast, :crew, at, other.name) else fail Refusal.not_together
  if whereabouts(forecast, :crew, flight.crew, moment) != flight.from { fail Refusal.not_together }
  trade = Trade { role: :crew, first: flight.crew, second: other.name, moment }
  after = Forecast.of(trade.make(forecast))
  check_traded(forecast.day, after)
  after
}

// A traded flight can only be a jump if it was one for its old crew. That's a warning in the day as
// it's entered, but a swap mustn't hand it on.
fn check_traded(before: Day, after: Forecast) {
  claim succeeds == can_be_worked(before, after)

  for at, leg in after.legs {
    flight = leg.flight
    if before.flight(flight.number)?.crew == flight.crew { continue }
    place = match after.day.flights[..at].last_where(it => it.crew == flight.crew) {
      some(previous) => some(previous.to)
      none => after.day.base_of(:crew, flight.crew)
    }

    if place != flight.from { fail Refusal.jump(flight, place) }
    if minutes_over(after, leg) is some(minutes) { fail Refusal.out_of_hours(leg, minutes) }
  }
}
