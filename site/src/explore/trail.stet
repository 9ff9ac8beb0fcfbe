// Draws a delay's trail. Flights are buttons, and the lines between them are an SVG behind.
import icons { Icon }
import ../desk
import ../rules/causes { Origin, causes }
import ../rules/forecast { Forecast }
import ../words
import ./symbols { Carrier, LinkSymbol, carrier, origin_drawing }
import ./trail_layout { Edge, Layout, Place, lay_out }

// These are in pixels. Columns stretch to fill the panel, and below their least width it scrolls.
const least_column = 108
const most_column = 170
const row_height = 76.0
const margin = 14.0

pub view Trail(forecast: Forecast, at: Size) {
  live layout = lay_out(forecast, at)
  live stops = @layout.places.map((node, place) => (node, place)).sorted_by(it => it.1.column)
  live center_column = @layout.places.get(:flight(at))?.column else 0

  task keep_center_in_view {
    restart on @center_column

    await next_draw()
    Window.scroll("trail", (@center_column + 1) * least_column - Window.size().0 * 2 / 3, 0)
  }

  <div id="trail" class="trail" role="group" aria-label="The delay's trail">
    <div
      class="stage"
      style.min-width="{@layout.columns * least_column}px"
      style.max-width="{@layout.columns * most_column}px"
      style.height="{height(@layout)}px"
    >
      <svg viewBox="0 0 100 {height(@layout)}" preserveAspectRatio="none" aria-hidden="true">
        for edge in @layout.edges key edge_key(forecast, edge) {
          <Line layout={@layout} edge={edge}/>
        }
      </svg>
      for edge in @layout.edges key edge_key(forecast, edge) {
        <Cargo forecast={forecast} layout={@layout} edge={edge}/>
      }
      for (node, place) in @stops key node_key(forecast, node) {
        spot = point(@layout, place)
        <div class="stop" style.left="{spot.x}%" style.top="{spot.y}px">
          match node {
            :origin(origin) => <OriginStop forecast={forecast} origin={origin}/>
            :flight(position) => <FlightStop
              forecast={forecast}
              at={position}
              is_centered={position == at}
            />
          }
        </div>
      }
    </div>
  </div>
}

pub view Legend() {
  <p class="legend">
    "A delay is carried by"
    for kind in [Carrier.aircraft, :crew, :passengers] {
      <span>
        <span class="symbol" data-carrier={kind.name}><Icon name={kind.drawing}/></span>{kind.name}
      </span>
    }
    <span class="hint">"Choose any flight to center it."</span>
  </p>
}

// A flight keeps its key when a swap moves it in the list, so its box slides to its new place.
fn node_key(forecast: Forecast, node: trail_layout.Node) -> Text {
  match node {
    :flight(at) => "{forecast.day.flights[at].number}"
    :origin(:disruption(index)) => "disruption {index}"
    :origin(:tight(at, link)) => "tight {at} {carrier(link).name} {link.source() else 0}"
  }
}

fn edge_key(forecast: Forecast, edge: Edge) -> Text {
  "{node_key(forecast, edge.from)} to {node_key(forecast, edge.to)}"
}

fn height(layout: Layout) -> F64 { F64(max(layout.rows, 2)) * row_height + margin * 2.0 }

// `x` is in percent, since the columns stretch, and `y` is in pixels.
data Point { x: F64, y: F64 }
data Curve { start: Point, middle: Point, end: Point, is_arch: Bool }

fn point(layout: Layout, place: Place) -> Point {
  Point {
    x: (F64(place.column) + 0.5) * 100.0 / F64(layout.columns),
    y: height(layout) / 2.0 + place.row * row_height,
  }
}

// An edge that skips a column arches over whatever is in it.
fn curve(layout: Layout, edge: Edge) -> Curve? {
  (from, to) = (try layout.places.get(edge.from), try layout.places.get(edge.to))
  (start, end) = (point(layout, from), point(layout, to))
  is_arch = to.column - from.column > 1
  y = if is_arch { margin } else { (start.y + end.y) / 2.0 }
  Curve { start, middle: Point { x: (start.x + end.x) / 2.0, y }, end, is_arch }
}

fn Curve.bend(self, near: Point) -> Point {
  if @is_arch { Point { x: near.x, y: @middle.y } } else { Point { x: @middle.x, y: near.y } }
}

view Line(layout: Layout, edge: Edge) {
  line = curve(layout, edge) else return
  (start, middle, end) = (line.start, line.middle, line.end)
  (first, second) = (line.bend(start), line.bend(end))

  <path
    data-carrier={edge.links.first().map(carrier)?.name else "origin"}
    d="M{start.x} {start.y} Q{first.x} {first.y} {middle.x} {middle.y} Q{second.x} {second.y} {end.x} {end.y}"
  />
}

// The symbols on a line, which say what carries the delay along it.
view Cargo(forecast: Forecast, layout: Layout, edge: Edge) {
  middle = curve(layout, edge)?.middle else return
  (:flight(from), :flight(to)) = (edge.from, edge.to) else return
  carriers = words.series(edge.links.map(link => carrier(link).name))
  label =
    "{forecast.day.flights[from].number} delays {forecast.day.flights[to].number} by {carriers}"

  <span
    class="cargo"
    role="img"
    aria-label={label}
    data-tip={label}
    style.left="{middle.x}%"
    style.top="{middle.y}px"
  >
    for index, link in edge.links key index { <LinkSymbol day={forecast.day} link={link}/> }
  </span>
}

view OriginStop(forecast: Forecast, origin: Origin) {
  grounding = if origin is :disruption(index) {
    forecast.day.disruptions[index].grounding
  } else {
    none
  }

  <p class="origin" data-tip={grounding.map(it => "Holds {words.grounding(it)}")}>
    <Icon name={origin_drawing(forecast.day, origin)}/>
    <span>{words.origin_name(forecast, origin)}</span>
  </p>
}

view FlightStop(forecast: Forecast, at: Size, is_centered: Bool) {
  leg = forecast.legs[at]

  <button
    class="plain flight"
    class.late={leg.is_late()}
    aria-current={if is_centered { "true" } else { "false" }}
    aria-label="Center flight {leg.flight.number}"
    data-tip="{words.cities(leg.flight)}, {words.lateness(leg)}"
    on.click={desk.center(leg.flight.number)}
  >
    <b>"{leg.flight.number}"</b>
    <small>{words.route(leg.flight)}</small>
    <em>
      if leg.is_late() { "+{leg.delay()} min" } else { "on time" }
    </em>
    if causes(forecast, at).size > 1 { <i class="tie">"tie"</i> }
  </button>
}
