// Lays out a delay's whole trail as a graph, from its original causes on the left, through the
// centered flight, to the last flights that it reaches on the right.
import ../rules/causes { Origin, causes, downstream, own_origin, upstream }
import ../rules/forecast { Forecast }
import ../rules/links { Link }

pub type Node = origin(Origin) | flight(Size)

// `links` has all that carries the delay between the two nodes. It's empty for an edge from an
// origin.
pub data Edge { from: Node, to: Node, links: List<Link> }

// Columns count from 0 at the left. Rows count from 0 at the middle, and may be halves.
pub data Place { column: Int, row: F64 }

pub data Layout { places: Map<Node, Place>, edges: List<Edge>, columns: Int, rows: Int }

pub fn lay_out(forecast: Forecast, at: Size) -> Layout {
  edges = find_edges(forecast, at)
  depths = find_depths(edges, at)
  (first, last) = (depths.values().min() else 0, depths.values().max() else 0)

  // Working outward from the center lets each node line up with those that it's joined to.
  var places = Map<Node, Place>(), rows = 1
  for depth in List
      .filled_by(last - first + 1, offset => first + offset)
      .sorted_by(it => it.abs()) {
    nodes = depths.keys()
      .filter(node => depths.get(node) == depth)
      .sorted_by(node => neighbors_row(node, edges, places))

    rows = max(rows, nodes.size)
    for index, node in nodes {
      places[node] = Place { column: depth - first, row: F64(index) - F64(nodes.size - 1) / 2.0 }
    }
  }

  Layout { places, edges, columns: last - first + 1, rows }
}

// The edges are in the working order of the flights that they lead to.
fn find_edges(forecast: Forecast, at: Size) -> List<Edge> {
  flights = (upstream(forecast, at).keys() + downstream(forecast, at)).sorted()
  var carried = Map<(Node, Node), List<Link>>()
  for to in flights {
    for link in causes(forecast, to) {
      if link.source() is some(from) and flights.has(from) {
        carried.get_or_insert((:flight(from), :flight(to)), []).push(link)
      }

      if to <= at and own_origin(forecast, to, link) is some(origin) {
        carried[(:origin(origin), :flight(to))] = []
      }
    }
  }

  carried.map(((from, to), links) => Edge { from, to, links })
}

// Each node's depth is its longest path to or from the center, so that every edge points right.
fn find_depths(edges: [Edge], at: Size) -> Map<Node, Int> {
  var depths = Map<Node, Int>()
  depths[:flight(at)] = 0
  for edge in edges.reversed().filter(it => not is_after(it.to, at)) {
    depth = (depths.get(edge.to) else 0) - 1
    depths[edge.from] = min(depth, depths.get(edge.from) else depth)
  }

  for edge in edges.filter(it => is_after(it.to, at)) {
    depth = max(depths.get(edge.from) else 0, 0) + 1
    depths[edge.to] = max(depth, depths.get(edge.to) else depth)
  }

  depths
}

fn is_after(node: Node, at: Size) -> Bool { node is :flight(position) and position > at }

// The average row of the nodes that are joined to this one and already placed, in hundredths.
fn neighbors_row(node: Node, edges: [Edge], places: Map<Node, Place>) -> Int {
  rows = edges.filter_map(edge => if edge.from == node {
    places.get(edge.to)?.row
  } else if edge.to == node {
    places.get(edge.from)?.row
  } else {
    none
  })

  (100.0 * rows.sum() / F64(max(rows.size, 1))).to_int() else 0
}
