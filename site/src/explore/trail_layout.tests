import ../rules/causes { origins }
import ../rules/fixtures { random_day }

test "every edge points right, no two nodes share a place, and every origin is drawn" (seed: u32) {
  forecast = Forecast.as_scheduled(random_day(seed))
  for at, found in origins(forecast) {
    layout = lay_out(forecast, at)
    for edge in layout.edges {
      expect (layout.places.get(edge.from)?.column else 99)
        < (layout.places.get(edge.to)?.column else -1)
    }

    places = layout.places.values()
    expect places.all(place => places.count(other => other == place) == 1)
    expect places.all(place => 0 <= place.column < layout.columns)
    expect Set.of(layout.places.keys()
        .filter_map(node => if node is :origin(it) { some(it) } else { none }))
      == found
  }
}
