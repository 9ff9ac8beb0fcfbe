// Lays out a delay's whole trail as a graph, from its original causes on the left, through the
// centered flight, to the last flights that it reaches on the right.
import ../rules/causes { Origin, causes, own_origin }
import ../rules/forecast { Forecast }
import ../rules/links { Link }

pub type Node = origin(Origin) | flight(Size)

// `links` has all that carries the delay between the two nodes. It's empty for an edge from an
// origin.
pub data Edge { from: Node, to: Node, links: List<Link> }

// Columns count from 0 at the left. Rows count from 0 at the middle, and may be halves.
pub data Place { column: Int, row: F64 }

// `ways` has, for each edge, its row in every column from its first to its last.
pub data Layout {
  places: Map<Node, Place>,
  edges: List<Edge>,
  ways: List<List<F64>>,
  columns: Int,
  rows: F64,
}

// An edge that skips a column has a lane of its own there, so nothing else can be in its way.
type Slot = box(Node) | lane(edge: Size, depth: Int)

// This is in rows.
fn Slot.height(self) -> F64 {
  if self is :box(_) { 1.0 } else { 0.25 }
}

// Lanes take turns above and below a box that they're level with.
fn Slot.side(self) -> Int {
  if self is :lane(edge, _) { 1 - 2 * (edge % 2) } else { 0 }
}

pub fn lay_out(forecast: Forecast, at: Size) -> Layout {
  edges = find_edges(forecast, at)
  depths = find_depths(edges, at)
  (first, last) = (depths.values().min() else 0, depths.values().max() else 0)

  var columns = Map<Int, List<Slot>>(), chains = List<List<Slot>>()
  for node, depth in depths { columns.get_or_insert(depth, []).push(:box(node)) }
  for index, edge in edges {
    var chain: List<Slot> = [:box(edge.from)]
    for depth in depths[edge.from] + 1..depths[edge.to] {
      columns[depth].push(:lane(index, depth))
      chain.push(:lane(index, depth))
    }

    chain.push(:box(edge.to))
    chains.push(chain)
  }

  rows = find_rows(columns, chains)
  Layout {
    places: Map.of(
      depths.keys(),
      node => (node, Place { column: depths[node] - first, row: rows[:box(node)] }),
    ),
    edges,
    ways: chains.map(chain => chain.map(slot => rows[slot])),
    columns: last - first + 1,
    rows: columns.map((_, slots) => slots.sum(it => it.height())).max() else 1.0,
  }
}

// Working outward from the center lets each slot line up with those that it's joined to.
fn find_rows(columns: Map<Int, List<Slot>>, chains: [List<Slot>]) -> Map<Slot, F64> {
  var joined = Map<Slot, List<Slot>>(), rows = Map<Slot, F64>()
  for chain in chains {
    for index in 1..chain.size {
      joined.get_or_insert(chain[index - 1], []).push(chain[index])
      joined.get_or_insert(chain[index], []).push(chain[index - 1])
    }
  }

  for depth in columns.keys().sorted_by(it => it.abs()) {
    slots = columns[depth].sorted_by(it => (average_row(joined.get(it) else [], rows), it.side()))
    var top = -slots.sum(it => it.height()) / 2.0
    for slot in slots {
      rows[slot] = top + slot.height() / 2.0
      top += slot.height()
    }
  }

  rows
}

// The edges are in the working order of the flights that they lead to.
fn find_edges(forecast: Forecast, at: Size) -> List<Edge> {
  flights = causes.trail(forecast, at).sorted()
  var carried = Map<(Node, Node), List<Link>>()
  for to in flights {
    for link in causes(forecast, to) {
      if link.source() is some(from) and flights.has(from) {
        carried.get_or_insert((:flight(from), :flight(to)), []).push(link)
      }

      if to <= at and own_origin(forecast, to, link) is some(origin) {
        carried[(:origin(origin), :flight(to))] = []
      }
    }
  }

  carried.map(((from, to), links) => Edge { from, to, links })
}

// Each node's depth is its longest path to or from the center, so that every edge points right.
fn find_depths(edges: [Edge], at: Size) -> Map<Node, Int> {
  var depths = Map<Node, Int>()
  depths[:flight(at)] = 0
  for edge in edges.reversed().filter(it => not is_after(it.to, at)) {
    depth = (depths.get(edge.to) else 0) - 1
    depths[edge.from] = min(depth, depths.get(edge.from) else depth)
  }

  for edge in edges.filter(it => is_after(it.to, at)) {
    depth = max(depths.get(edge.from) else 0, 0) + 1
    depths[edge.to] = max(depth, depths.get(edge.to) else depth)
  }

  depths
}

fn is_after(node: Node, at: Size) -> Bool { node is :flight(position) and position > at }

// The average row of those slots that are already placed, in hundredths.
fn average_row(slots: [Slot], placed: Map<Slot, F64>) -> Int {
  rows = slots.filter_map(slot => placed.get(slot))
  (100.0 * rows.sum() / F64(max(rows.size, 1))).to_int() else 0
}
