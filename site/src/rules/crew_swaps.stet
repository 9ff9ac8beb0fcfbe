// Swapping two crews. Aircraft stay with their flights.
import ./day { Crew, Day, Flight }
import ./forecast { Forecast }
import ./hours { is_out_of_hours, minutes_over }
import ./rotas { adds_jumps_only_by_trade, does_no_harm, keeps_rotas, needs_no_jump }
import ./trades { Refusal, Trade, is_meeting, is_trade_for, meeting, whereabouts }

// Whether a flight has a crew that it didn't have before.
spec fn is_traded(before: Day, flight: Flight) -> Bool {
  before.flight(flight.number)?.crew != flight.crew
}

// Every traded flight leaves from where its new crew is, and lands within that crew's hours.
pub spec fn can_be_worked(before: Day, after: Forecast) -> Bool {
  every at, leg in after.legs {
    if is_traded(before, leg.flight) {
      needs_no_jump(after.day, :crew, at) and not is_out_of_hours(after, leg)
    }
  }
}

// Whether there's any moment at which the flight's own crew and a different one are both on the
// ground at its airport, while its own waits for it.
spec fn do_meet(forecast: Forecast, at: Size, other: Crew) -> Bool {
  require at < forecast.legs.size

  flight = forecast.legs[at].flight
  flight.crew != other.name and any moment: Int {
    is_meeting(forecast, :crew, at, other.name, moment)
      and whereabouts(forecast, :crew, flight.crew, moment) == flight.from
  }
}

// The forecast just after those two trade, if they meet, whether or not they can work it.
pub fn traded(forecast: Forecast, at: Size, other: Crew) -> Forecast? {
  proved require at < forecast.legs.size and forecast.day.crews.has(other)
  claim never panics
  claim (result is not none) == do_meet(forecast, at, other)
  claim if result is some(after) {
    is_trade_for(forecast, :crew, at, other.name, after.day)
      and after.day.flights.has(Flight { ..forecast.legs[at].flight, crew: other.name })
      and does_no_harm(forecast.day, after.day)
      and keeps_rotas(forecast.day, after.day, :aircraft)
      and adds_jumps_only_by_trade(forecast.day, after.day, :crew)
  }

  flight = forecast.legs[at].flight
  if flight.crew == other.name { return none }
  moment = try meeting(forecast, :crew, at, other.name)
  proof trades.waits_in_one_place(forecast, :crew, at, moment)
  if whereabouts(forecast, :crew, flight.crew, moment) != flight.from { return none }
  Forecast.of(Trade { role: :crew, first: flight.crew, second: other.name, moment }.make(forecast))
}

// Crews can be swapped when, and only when, they meet and can work what they'd trade.
pub spec fn can_swap_for(forecast: Forecast, at: Size, other: Crew) -> Bool {
  require at < forecast.legs.size and forecast.day.crews.has(other)

  traded(forecast, at, other) is some(after) and can_be_worked(forecast.day, after)
}

// Gives the flight `at` to another crew.
pub fn swap_for(forecast: Forecast, at: Size, other: Crew) -> Forecast {
  require at < forecast.legs.size
  proved require forecast.day.crews.has(other)
  claim never panics
  claim succeeds == can_swap_for(forecast, at, other)
  claim if succeeds { is_trade_for(forecast, :crew, at, other.name, result.day) }
  claim if succeeds {
    result.day.flights.has(Flight { ..forecast.legs[at].flight, crew: other.name })
  }

  // Even on a day that has jumps, each one that's left was the same crew's jump before.
  claim if succeeds {
    can_be_worked(forecast.day, result)
      and adds_jumps_only_by_trade(forecast.day, result.day, :crew)
  }

  claim if succeeds {
    does_no_harm(forecast.day, result.day) and keeps_rotas(forecast.day, result.day, :aircraft)
  }

  if forecast.legs[at].flight.crew == other.name { fail Refusal.same_worker(:crew) }
  after = traded(forecast, at, other) else fail Refusal.not_together(:crew)
  check_traded(forecast.day, after)
  after
}

// A traded flight can only be a jump if it was one for its old crew. That's a warning in the day as
// it's entered, but a swap mustn't hand it on.
fn check_traded(before: Day, after: Forecast) {
  claim succeeds == can_be_worked(before, after)

  for at, leg in after.legs {
    flight = leg.flight
    if before.flight(flight.number)?.crew == flight.crew { continue }
    place = match after.day.flights[..at].last_where(it => it.crew == flight.crew) {
      some(previous) => some(previous.to)
      none => after.day.base_of(:crew, flight.crew)
    }

    if place != flight.from { fail Refusal.jump(flight, place) }
    if minutes_over(after, leg) is some(minutes) { fail Refusal.out_of_hours(leg, minutes) }
  }
}
