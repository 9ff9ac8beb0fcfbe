import ../rules/fixtures/generated { odd_day, tied_day }
import ../rules/forecast { Forecast }
import ./trail_layout { lay_out }

fn any_drawing(seed: u32, pick: u8) -> Drawing? {
  forecast = Forecast.as_scheduled(if seed % 4 == 0 { odd_day(seed) } else { tied_day(seed) })
  if forecast.legs.is_empty() { return none }
  draw(lay_out(forecast, Int(pick) % forecast.legs.size))
}

// How high a line is at each whole pixel along it.
fn heights(line: Line) -> Map<Int, F64> {
  var found = Map<Int, F64>()
  for index in 1..line.points.size {
    (from, to) = (line.points[index - 1], line.points[index])
    for x in pixel(from.x)..pixel(to.x) {
      found[x] = from.y + (to.y - from.y) * (F64(x) - from.x) / (to.x - from.x)
    }
  }

  found
}

fn pixel(x: F64) -> Int { x.ceil().to_int() else panic("not a number") }

fn touches(line: Map<Int, F64>, middle: Point, width: F64, height: F64) -> Bool {
  for x in pixel(middle.x - width / 2.0)..pixel(middle.x + width / 2.0) {
    if line.get(x) is some(y) and (y - middle.y).abs() <= height / 2.0 { return true }
  }

  false
}

test "a line touches its own symbols and its own two boxes, and no others" (seed: u32, pick: u8) {
  drawing = any_drawing(seed, pick) else return
  for line in drawing.lines {
    path = heights(line)
    expect path.all((_, y) => y.abs() + 11.0 < drawing.height / 2.0)
    for node, middle in drawing.stops {
      width = if node is :origin(_) { 92.0 } else { 72.0 }
      expect touches(path, middle, width, 74.0) == (node == line.edge.from or node == line.edge.to)
    }

    for other in drawing.lines.filter(it => not it.edge.links.is_empty()) {
      expect touches(path, other.cargo, 22.0 * F64(other.edge.links.size), 26.0) == (other == line)
    }
  }
}

test "two lines may cross, but they never run together" (seed: u32, pick: u8) {
  drawing = any_drawing(seed, pick) else return
  paths = drawing.lines.map(heights)
  for index, first in paths {
    for second in paths[..index] {
      var together = 0
      for x, y in first {
        is_close = second.get(x) is some(other) and (other - y).abs() < 1.0
        is_seen = is_close
          and not drawing.stops.any(
            (_, it) => (it.x - F64(x)).abs() < 36.0 and (it.y - y).abs() < 25.0
          )
        together = if is_seen { together + 1 } else { 0 }
        expect together < 20
      }
    }
  }
}
