// How far each original cause spreads across the day.
import ./causes { Origin }
import ./effects { total_delay }
import ./forecast { Forecast, Leg }

// `legs` are the flights that trace back to the origin. One with tied origins is in each of theirs.
pub data Spread { origin: Origin, legs: List<Leg> }

// Every disruption has one, even if it delays nothing, and so does each tight link that causes
// delay.
pub fn of_each_origin(forecast: Forecast, origins: [Set<Origin>]) -> List<Spread> {
  var reached = Map<Origin, List<Leg>>()
  for index in 0..forecast.day.disruptions.size { reached[:disruption(index)] = [] }
  for at, found in origins {
    for origin in found { reached.get_or_insert(origin, []).push(forecast.legs[at]) }
  }

  reached.map((origin, legs) => Spread { origin, legs })
}

// The number of airports that a late flight leaves from.
pub fn Spread.airports(self) -> Size { Set.of(@legs.map(leg => leg.flight.from)).size }

// The delay that would go if a disruption did. That's less than its flights' delays add up to, if
// some of them would still be late for another reason.
pub fn cost(forecast: Forecast, disruption: Size) -> Int {
  var without = copy forecast.day
  without.disruptions[disruption].flights.clear()
  total_delay(forecast) - total_delay(Forecast.of(without))
}
