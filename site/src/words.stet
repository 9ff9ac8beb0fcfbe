// How the page puts flights, links and causes into words.
import ./airports
import ./rules/causes { Origin }
import ./rules/clock
import ./rules/day { Crew, Flight, Grounding, Role }
import ./rules/doubts
import ./rules/forecast { Forecast, Leg }
import ./rules/links { Link }
import ./rules/moves { Move, Obstacle }

pub fn minutes(count: Int) -> Text { count.with_noun("minute") }

pub fn plural(role: Role) -> Str {
  if role is :crew { "crews" } else { "aircraft" }
}

pub fn route(flight: Flight) -> Text { "{flight.from}–{flight.to}" }

// A flight in a list to choose from.
pub fn listing(flight: Flight) -> Text {
  "{flight.number} {route(flight)} {clock.time(flight.scheduled)}"
}

pub fn cities(flight: Flight) -> Text {
  "{airports.city(flight.from)} to {airports.city(flight.to)}"
}

pub fn lateness(leg: Leg) -> Text {
  if leg.is_late() { "{minutes(leg.delay())} late" } else { "on time" }
}

pub fn overrun(minutes_over: Int) -> Text { "out of hours by {minutes(minutes_over)}" }

// Joins items as a sentence does: "a, b and c".
pub fn series(items: [Text]) -> Text {
  last = items.last() else return ""
  if items.size == 1 { last } else { "{items[..items.size - 1].join(", ")} and {last}" }
}

pub fn origin_name(forecast: Forecast, origin: Origin) -> Text {
  match origin {
    :disruption(index) => forecast.day.disruptions[index].name
    :tight(at, link) => {
      flight = forecast.day.flights[at]
      "Tight {activity(link)} before {flight.number} in {airports.city(flight.from)}"
    }
    :start(at, minute) => "Crew {forecast.day.flights[at].crew}'s start at {clock.time(minute)}"
  }
}

// What a disruption holds, as in "N78LK from 10:35".
pub fn grounding(held: Grounding) -> Text { "{held.tail} from {clock.time(held.start)}" }

// A crew's hours, as in "06:30–20:30", if it has any.
pub fn hours(crew: Crew) -> Text? {
  match (crew.start, crew.end) {
    (some(start), some(end)) => "{clock.time(start)}–{clock.time(end)}"
    (some(start), none) => "from {clock.time(start)}"
    (none, some(end)) => "until {clock.time(end)}"
    (none, none) => none
  }
}

// What the time between two linked flights is needed for.
pub fn activity(link: Link) -> Str {
  match link {
    :aircraft(_) => "turnaround"
    :crew(_) => "crew change"
    :passengers(_, _) => "connection"
    :disruption(_) => "disruption"
    :start(_) => "start"
  }
}

pub fn move(tried: Move) -> Text {
  match tried {
    :hold(inbound, outbound, true) => "Hold {outbound} for passengers from {inbound}"
    :hold(inbound, outbound, false) => "Release {outbound} from waiting for {inbound}"
    :swap(number, tail) => "Swap {tail} onto flight {number}"
    :swap_crew(number, name) => "Swap crew {name} onto flight {number}"
  }
}

pub fn obstacle(reason: Obstacle) -> Text {
  match reason {
    :gone => "Something that it needs has left the day."
    :deadlock(inbound, outbound) =>
      "Flight {outbound} can't be held for {inbound}, which has to wait for {outbound}."
    :refused(:same_worker(role)) => "That {role.name} already has the flight."
    :refused(:not_together(role)) => "The two {plural(role)} aren't on the ground there together."
    :refused(:unsuited(aircraft, flight)) => doubts.misfit(aircraft, flight)
    :refused(:jump(flight, place)) =>
      "Crew {flight.crew} would be {place.map(it => "in {airports.city(it)}") else "elsewhere"}, "
        + "but flight {flight.number} leaves from {airports.city(flight.from)}."
    :refused(:out_of_hours(leg, over)) =>
      "Crew {leg.flight.crew} would land flight {leg.flight.number} "
        + "at {clock.time(leg.arrival())}, {overrun(over)}."
  }
}

expect series([]) == "" and series(["a"]) == "a" and series(["a", "b", "c"]) == "a, b and c"
