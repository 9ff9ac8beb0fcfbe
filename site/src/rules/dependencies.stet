// What a flight's delay depends on, which can be more than its causes.
import ./causes { causes }
import ./forecast { Forecast }
import ./links { Link }

// Every link that some flights' delays may depend on. It needn't be a cause for that, since it can
// keep a flight until its aircraft is grounded, and the disruption is then the only cause.
pub fn links_behind(forecast: Forecast, positions: [Size]) -> List<Link> {
  var needed = Set.of(positions), found = List<Link>()
  for position in reverse 0..forecast.legs.size {
    if not needed.has(position) { continue }
    (leg, holding) = (forecast.legs[position], causes(forecast, position))
    is_grounded = holding.any(link => is_grounding(forecast, link))
    for wait in leg.waits {
      if not (holding.has(wait.link) or (is_grounded and wait.ready > leg.flight.scheduled)) {
        continue
      }

      if wait.link.source() is some(from) { needed.add(from) }
      found.push(wait.link)
    }
  }

  found
}

pub fn is_grounding(forecast: Forecast, link: Link) -> Bool {
  link is :disruption(index) and forecast.day.disruptions[index].grounding is not none
}

// The held connections, by position, that some links wait for.
pub fn holds_among(links: [Link]) -> List<Size> {
  links.filter_map(link => if link is :passengers(_, index) { index } else { none })
}
