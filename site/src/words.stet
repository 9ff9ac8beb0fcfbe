// How the page puts flights, links and causes into words.
import ./airports
import ./rules/causes { Origin }
import ./rules/day { Flight }
import ./rules/forecast { Forecast, Leg }
import ./rules/links { Link }

pub fn minutes(count: Int) -> Text { count.with_noun("minute") }

pub fn route(flight: Flight) -> Text { "{flight.from}–{flight.to}" }

pub fn cities(flight: Flight) -> Text {
  "{airports.city(flight.from)} to {airports.city(flight.to)}"
}

pub fn lateness(leg: Leg) -> Text {
  if leg.is_late() { "{minutes(leg.delay())} late" } else { "on time" }
}

// Joins items as a sentence does: "a, b and c".
pub fn series(items: [Text]) -> Text {
  last = items.last() else return ""
  if items.size == 1 { last } else { "{items[..items.size - 1].join(", ")} and {last}" }
}

pub fn origin_name(forecast: Forecast, origin: Origin) -> Text {
  match origin {
    :disruption(index) => forecast.day.disruptions[index].name
    :tight(at, link) => {
      flight = forecast.day.flights[at]
      "Tight {activity(link)} before {flight.number} in {airports.city(flight.from)}"
    }
  }
}

// What the time between two linked flights is needed for.
pub fn activity(link: Link) -> Str {
  match link {
    :aircraft(_) => "turnaround"
    :crew(_) => "crew change"
    :passengers(_, _) => "connection"
    :disruption(_) => "disruption"
  }
}

expect series([]) == "" and series(["a"]) == "a" and series(["a", "b", "c"]) == "a, b and c"
