// Turns a trail's layout into points. In the middle of the gap between two columns, each line runs
// level on a track of its own, and that's where its symbols go. So lines may cross, but they never
// merge, and nothing covers a symbol.
import ./trail_layout { Edge, Layout, Node }

// These are in pixels. The first three match trail.css.
const flight_width = 72.0
const origin_width = 92.0
const symbol_size = 22.0
const row_height = 76.0
const margin = 14.0
const bare_track = 16.0
const laden_track = 28.0

// A line reaches its track by a ramp, which is longer if the line has far to climb.
const least_ramp = 10.0
const steepest_slope = 2.5

// `x` is from the left, and `y` is from the middle.
pub data Point { x: F64, y: F64 }

// `cargo` is the middle of its symbols, which are in the last gap that it crosses.
pub data Line { edge: Edge, points: List<Point>, cargo: Point }

// The stops are in order from left to right.
pub data Drawing { width: F64, height: F64, stops: Map<Node, Point>, lines: List<Line> }

// A line's way across one gap, from the height `left` to the height `right`.
data Hop { line: Size, left: F64, right: F64, is_first: Bool, is_last: Bool, symbols: Size }

pub fn draw(layout: Layout) -> Drawing {
  var lines = layout.edges.map(edge => Line { edge, points: [], cargo: Point { x: 0.0, y: 0.0 } })
  var stops = Map<Node, Point>(), x = margin, half_height = max(layout.rows, 2.0) * row_height / 2.0
  for column, hops in hops_by_column(layout) {
    nodes = layout.places.filter((_, place) => place.column == column)
    width = if nodes.any((node, _) => node is :origin(_)) { origin_width } else { flight_width }
    for node in nodes.keys().sorted_by(it => nodes[it].row) {
      stops[node] = Point { x: x + width / 2.0, y: nodes[node].row * row_height }
    }

    x += width
    if hops.is_empty() { continue }
    tracks = find_tracks(hops)
    var ramp = least_ramp, level = 0.0
    for index, hop in hops {
      (left, right) = hop.ends(tracks[index])
      climb = max((tracks[index] - left).abs(), (tracks[index] - right).abs())
      ramp = max(ramp, climb / steepest_slope)
      level = max(level, F64(hop.symbols) * symbol_size)
      half_height = max(half_height, tracks[index].abs())
    }

    gap = ramp + level + ramp
    for index, hop in hops {
      edit line = lines[hop.line]
      y = tracks[index]
      (left, right) = hop.ends(y)
      line.cargo = Point { x: x + gap / 2.0, y }
      line.points.append([
        Point { x, y: left },
        Point { x: x + ramp, y },
        Point { x: x + ramp + level, y },
        Point { x: x + gap, y: right },
      ])
    }

    x += gap
  }

  for edit line in lines {
    line.points.insert(0, stops[line.edge.from])
    line.points.push(stops[line.edge.to])
  }

  Drawing { width: x + margin, height: 2.0 * (half_height + margin), stops, lines }
}

// The hops that leave each column, from top to bottom.
fn hops_by_column(layout: Layout) -> List<List<Hop>> {
  var found = List.filled(layout.columns, List<Hop>())
  for line, way in layout.ways {
    edge = layout.edges[line]
    start = layout.places[edge.from].column
    for step in 0..way.size - 1 {
      is_last = step == way.size - 2
      found[start + step].push(Hop {
        line,
        left: way[step] * row_height,
        right: way[step + 1] * row_height,
        is_first: step == 0,
        is_last,
        symbols: if is_last { edge.links.size } else { 0 },
      })
    }
  }

  found.map(hops => hops.sorted_by(hop => hop.middle()))
}

fn Hop.middle(self) -> F64 { (@left + @right) / 2.0 }

fn Hop.room(self) -> F64 {
  if @symbols > 0 { laden_track } else { bare_track }
}

// Each track is near its hop's middle. Crowded ones could be pushed down or up to make room, and
// halfway between the two has room as well.
fn find_tracks(hops: [Hop]) -> List<F64> {
  var down = hops.map(hop => hop.middle()), up = hops.map(hop => hop.middle())
  for at in 1..hops.size {
    down[at] = max(down[at], down[at - 1] + (hops[at - 1].room() + hops[at].room()) / 2.0)
  }

  for at in reverse 1..hops.size {
    up[at - 1] = min(up[at - 1], up[at] - (hops[at - 1].room() + hops[at].room()) / 2.0)
  }

  List.filled_by(hops.size, at => (down[at] + up[at]) / 2.0)
}

// The heights at which a hop leaves one column and meets the next.
fn Hop.ends(self, track: F64) -> (F64, F64) {
  (
    if @is_first { port(@left, track) } else { @left },
    if @is_last { port(@right, track) } else { @right },
  )
}

// A box's lines are spread along its side, each toward its own track.
fn port(middle: F64, track: F64) -> F64 {
  half_side = 24.0
  middle + half_side * (track - middle) / (half_side + (track - middle).abs())
}
