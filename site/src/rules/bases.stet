// Where a crew begins the day, if it was entered with no base.
import ./day { Crew, Flight }

// A swap can take away a crew's first flight, so where it begins is settled before any is made.
pub fn with_base(flights: [Flight], crew: Crew) -> Crew {
  claim has_its_base(flights, crew, result)

  if crew.base is not none { return crew }
  Crew { ..crew, base: flights.first_where(it => it.crew == crew.name)?.from }
}

// Whether `based` is the crew with its own base, or else with the airport that its first entered
// flight leaves from, if it has a flight. The flights are in working order.
pub spec fn has_its_base(flights: [Flight], crew: Crew, based: Crew) -> Bool {
  if crew.base is not none or not flights.any(it => it.crew == crew.name) { return based == crew }
  any at, first in flights {
    first.crew == crew.name
      and based == Crew { ..crew, base: first.from }
      and every it in flights[..at] { it.crew != crew.name }
  }
}
