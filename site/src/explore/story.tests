import random
import ../rules/causes { origins }
import ../rules/day { Connection, Day, Disruption, Flight }
import ../rules/fixtures/builders { at, flight, held }
import ../rules/fixtures/generated { random_day }
import ../rules/fixtures/small_days { hub_day }
import ../words

fn told(take day: Day, position: Size) -> List<Text> {
  forecast = Forecast.as_scheduled(day)
  roots(forecast, origins(forecast)[position], position)
    .map(root => "{words.origin_name(forecast, root.origin)}, {root.place()}")
}

test "a city is only never visited if the flight neither leaves nor lands there" {
  var day = hub_day()
  expect told(day, 0) == ["Fog on 1, at its own gate"]
  expect told(day, 4) == ["Fog on 1, 2 flights back, in a city it never visits"]
  day.flights[4].to = "SFO"
  expect told(day, 4) == ["Fog on 1, 2 flights back"]
}

// Generated days seldom have a trail with two flights that the same disruption holds.
test "a disruption that holds both sides of a tie is judged by both flights" {
  var day = hub_day()
  day.flights = [
    flight(1, "SFO-DEN", "06:00", "A", "Ames"),
    flight(2, "SEA-DEN", "06:10", "B", "Bell"),
    flight(3, "DEN-ORD", "07:50", "A", "Ames"),
    flight(4, "ORD-BOS", "09:30", "A", "Ames"),
  ]
  day.connections = [Connection { ..held(2, 3), transfer: 30 }]
  day.disruptions[0].flights = [1, 2]
  expect told(day, 3) == ["Fog on 1, 2 flights back, in a city it never visits"]
  for airport in ["SFO", "SEA", "DEN"] {
    day.flights[3].to = airport
    expect told(day, 3) == ["Fog on 1, 2 flights back"]
  }
}

test "a tight schedule is named by its place" {
  var day = Day { ..hub_day(), disruptions: [] }
  day.flights[2].scheduled = at("07:10")
  expect told(day, 1) == ["Tight crew change before 3 in Denver, at its own gate"]
}

test "a crew's start is only where its flight leaves from" {
  var day = Day { ..hub_day(), disruptions: [] }
  day.crews[0].start = at("07:00")
  expect told(day, 0) == ["Crew Ames's start at 07:00, at its own gate"]
  expect told(day, 1) == ["Crew Ames's start at 07:00, 1 flight back, in a city it never visits"]
  day.flights[1].to = "SFO"
  expect told(day, 1) == ["Crew Ames's start at 07:00, 1 flight back"]
}

// A day with fog at each of its airports, which holds some of the flights out and some of those in.
// Each fog is named for its airport, so a test knows where it is, though the page doesn't.
fn foggy_day(seed: u32) -> Day {
  var rng = random.new(seed), day = Day { ..random_day(seed, airport_count: 6), disruptions: [] }
  for airport in Set.of(day.flights.flat_map(it => [it.from, it.to])) {
    flights =
      day.flights.filter(it => visits(it, airport) and rng.below(3) > 0).map(it => it.number)
    until = at("08:00") + 60 * rng.below(4)
    day.disruptions.push(Disruption { name: airport, kind: :fog, flights, until })
  }

  day
}

fn visits(flight: Flight, airport: Str) -> Bool { flight.from == airport or flight.to == airport }

test "no flight is told that it never visits a city that it leaves from or lands at" (seed: u32) {
  forecast = Forecast.as_scheduled(foggy_day(seed))
  for position, found in origins(forecast) {
    for origin in found {
      airport = match origin {
        :disruption(index) => forecast.day.disruptions[index].name
        :tight(before, _) | :start(before, _) => forecast.day.flights[before].from
      }

      if not visits(forecast.day.flights[position], airport) { continue }
      for root in roots(forecast, Set.of([origin]), position) {
        expect not root.place().contains("never visits")
      }
    }
  }
}

// A flight on a trail, `back` links from its center, that has the origin as a cause.
data Strike { origin: Origin, flight: Flight, back: Int }

// Walks back along every path, one at a time.
fn strikes(forecast: Forecast, position: Size, back: Int) -> List<Strike> {
  var found = List<Strike>()
  for link in causes(forecast, position) {
    if own_origin(forecast, position, link) is some(origin) {
      found.push(Strike { origin, flight: forecast.day.flights[position], back })
    }

    if link.source() is some(from) { found.append(strikes(forecast, from, back + 1)) }
  }

  found
}

// README's rule for one original cause, given all its strikes.
fn model_sentence(forecast: Forecast, centered: Flight, origin: Origin, struck: [Strike]) -> Text {
  name = words.origin_name(forecast, origin)
  back = struck.map(it => it.back).min() else panic("no strike")
  if back == 0 { return "{name}, at its own gate" }
  sentence = "{name}, {back.with_noun("flight")} back"
  for strike in struck {
    if visits(centered, strike.flight.from) { return sentence }
    if origin is :disruption(_) and visits(centered, strike.flight.to) { return sentence }
  }

  "{sentence}, in a city it never visits"
}

test "every original cause is named, and placed as a slow model places it" (seed: u32) {
  day = foggy_day(seed)
  forecast = Forecast.as_scheduled(day)
  for position, centered in forecast.day.flights {
    all = strikes(forecast, position, 0)
    var expected = List<Text>()
    for origin in Set.of(all.map(it => it.origin)) {
      expected.push(
        model_sentence(forecast, centered, origin, all.filter(it => it.origin == origin))
      )
    }

    expect told(day, position).sorted() == expected.sorted()
  }
}
