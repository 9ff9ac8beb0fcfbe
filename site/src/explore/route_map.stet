// The centered flight's trail on a map, over the rest of the day's routes.
import ../rules/causes { causes, downstream, own_origin, upstream }
import ../rules/day { Airport }
import ../rules/forecast { Forecast }
import ./geography { Spot }

// These are in the order that they're drawn, so the last is on top.
type Part = on_time | late | after | before | centered

const land = geography.outline()

pub view RouteMap(forecast: Forecast, at: Size) {
  live chart = geography.chart(forecast.day)
  live parts = parts_of(forecast, at)
  live on_trail = forecast.day.flights.filter(it => Int(@parts[it.number]) >= Int(Part.after))
  live named = Set.of(@on_trail.flat_map(flight => [flight.from, flight.to]))
  live struck = struck_airports(forecast, at)

  <figure class="map">
    <svg
      viewBox="0 0 {geography.width} {@chart.height}"
      role="img"
      aria-label="A map of the delay's trail"
    >
      <polygon class="land" points={land}/>
      for flight in forecast.day.flights.sorted_by(it => Int(@parts[it.number])) {
        <path
          class="route {@parts[flight.number].name}"
          data-flight={flight.number}
          d={geography.arc(@chart.spots[flight.from], @chart.spots[flight.to])}
        />
      }
      for code, spot in @chart.spots key code {
        <Pin code={code} spot={spot} is_named={@named.has(code)} is_struck={@struck.has(code)}/>
      }
    </svg>
    <figcaption>
      <span class="before">"Leads to it"</span>
      <span class="centered">"Flight {forecast.legs[at].flight.number}"</span>
      <span class="after">"Follows from it"</span>
    </figcaption>
  </figure>
}

view Pin(code: Str, spot: Spot, is_named: Bool, is_struck: Bool) {
  // The east coast is crowded, so its names go out to sea.
  is_east = spot.x > geography.width * 0.8

  <g
    class="pin"
    class.named={is_named}
    class.struck={is_struck}
    transform="translate({spot.x} {spot.y})"
  >
    if is_struck { <circle class="ripple" r="12"/> }
    <circle r={if is_named { 3.0 } else { 1.6 }}/>
    if is_named {
      <text class.beside={is_east} x={if is_east { 6 } else { 0 }} y={if is_east { 5 } else { 13 }}>
        {code}
      </text>
    }
  </g>
}

// The part that each flight plays, by its number.
fn parts_of(forecast: Forecast, at: Size) -> Map<Int, Part> {
  (before, after) = (upstream(forecast, at), downstream(forecast, at))
  var parts = Map<Int, Part>()
  for position, leg in forecast.legs {
    parts[leg.flight.number] = if position == at {
      :centered
    } else if before.has(position) {
      :before
    } else if after.has(position) {
      :after
    } else if leg.is_late() {
      :late
    } else {
      :on_time
    }
  }

  parts
}

// The airports at which the centered flight's delay began.
fn struck_airports(forecast: Forecast, at: Size) -> List<Airport> {
  upstream(forecast, at)
    .keys()
    .filter(it => causes(forecast, it).any(link => own_origin(forecast, it, link) is not none))
    .map(it => forecast.day.flights[it].from)
}
