import ../rules/causes { downstream, origins, upstream }
import ../rules/fixtures/generated { odd_day, random_day }

test "every edge points right, no two nodes share a place, and every origin is drawn" (seed: u32) {
  forecast = Forecast.as_scheduled(random_day(seed))
  for at, found in origins(forecast) {
    layout = lay_out(forecast, at)
    for edge in layout.edges {
      expect (layout.places.get(edge.from)?.column else 99)
        < (layout.places.get(edge.to)?.column else -1)
    }

    places = layout.places.values()
    expect places.all(place => places.count(other => other == place) == 1)
    expect places.all(place => 0 <= place.column < layout.columns)
    expect Set.of(layout.places.keys()
        .filter_map(node => if node is :origin(it) { some(it) } else { none }))
      == found
  }
}

test "the whole trail is drawn, with a line for each cause that joins two of its flights" (
  seed: u32,
) {
  forecast = Forecast.as_scheduled(if seed % 2 == 0 { random_day(seed) } else { odd_day(seed) })
  for at in 0..forecast.legs.size {
    layout = lay_out(forecast, at)
    trail = Set.of(upstream(forecast, at).keys() + downstream(forecast, at))
    var expected = List<(Node, Node, Link)>()
    for to in 0..forecast.legs.size {
      expect layout.places.has(:flight(to)) == trail.has(to)
      for link in causes(forecast, to) {
        from = link.source() else continue
        if trail.has(from) and trail.has(to) { expected.push((:flight(from), :flight(to), link)) }
      }
    }

    drawn = layout.edges.flat_map(edge => edge.links.map(link => (edge.from, edge.to, link)))
    expect drawn.size == expected.size and Set.of(drawn) == Set.of(expected)
  }
}
