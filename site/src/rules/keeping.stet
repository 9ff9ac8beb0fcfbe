// Making the moves that stand part of the day.
import ./day { Crew, Day, Flight }
import ./faults { SoundDay }
import ./forecast { Forecast }
import ./order { is_due_before }

// The day to enter in place of `entered`, so that it goes as `forecast` does with no moves. Its
// records stay in the order that they were entered in.
pub fn kept_day(entered: Day, forecast: Forecast) -> SoundDay {
  day = forecast.day
  flights = List.filled_by(day.flights.size, at => with_turn(day.flights, at))
  Day {
    ..day,
    flights: flights.sorted_by(it => entered.position_of(it.number) else panic("a new flight")),
    crews: day.crews.map(crew => as_entered(entered, day.flights, crew)),
  }
}

// A flight only has a kept turn if one of its workers takes it out of the timetable's order.
fn with_turn(flights: [Flight], at: Size) -> Flight {
  require at < flights.size

  flight = flights[at]
  is_out_of_order = flights[..at].any(
    it => share_a_worker(it, flight) and is_due_before(flight, it)
  ) or flights[at + 1..].any(it => share_a_worker(it, flight) and is_due_before(it, flight))
  Flight { ..flight, kept_turn: if is_out_of_order { at } else { none } }
}

fn share_a_worker(one: Flight, other: Flight) -> Bool {
  one.aircraft == other.aircraft or one.crew == other.crew
}

// A forecast gives each crew its base. If none was entered, that's only kept where the crew's first
// flight no longer says it, as when all its flights have been swapped away.
fn as_entered(entered: Day, flights: [Flight], crew: Crew) -> Crew {
  is_implied = entered.find_crew(crew.name)?.base is none
    and flights.first_where(it => it.crew == crew.name)?.from == crew.base
  if is_implied { Crew { ..crew, base: none } } else { crew }
}
