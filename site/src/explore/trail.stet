// Draws a delay's trail. Flights are buttons, and the lines between them are an SVG behind.
import icons { Icon }
import page
import ../desk
import ../rules/causes { Origin, causes }
import ../rules/forecast { Forecast }
import ../words
import ./symbols { Carrier, LinkSymbol, carrier, origin_drawing }
import ./trail_drawing { Drawing, Line, Point, draw }
import ./trail_layout { Edge, lay_out }

// The trail stretches by up to this much to fill the panel, and it scrolls if there's no room.
const most_stretch = 1.5

pub view Trail(forecast: Forecast, at: Size) {
  live drawing = draw(lay_out(forecast, at))
  live center = @drawing.stops.get(:flight(at))?.x.to_int() else 0

  // The flight's box may still be sliding to its place, so this goes by the drawing. A trail that
  // scrolls isn't stretched.
  task keep_center_in_view {
    restart on @center, desk.times_centered

    await next_draw()
    width = page.rect("#trail")?.width.to_int() else return
    Window.scroll("trail", @center - width / 2, 0)
  }

  <div id="trail" class="trail" role="group" aria-label="The delay's trail">
    <div
      class="stage"
      style.min-width="{@drawing.width}px"
      style.max-width="{@drawing.width * most_stretch}px"
      style.height="{@drawing.height}px"
    >
      <svg
        viewBox="0 {-@drawing.height / 2.0} {@drawing.width} {@drawing.height}"
        preserveAspectRatio="none"
        aria-hidden="true"
      >
        for line in @drawing.lines key edge_key(forecast, line.edge) {
          <path
            data-carrier={line.edge.links.first().map(carrier)?.name else "origin"}
            d="M{line.points.map(it => "{it.x.to_fixed(1)} {it.y.to_fixed(1)}").join(" L")}"
          />
        }
      </svg>
      for line in @drawing.lines key edge_key(forecast, line.edge) {
        <Cargo forecast={forecast} edge={line.edge} middle={on_stage(@drawing, line.cargo)}/>
      }
      for node, point in @drawing.stops key node_key(forecast, node) {
        spot = on_stage(@drawing, point)
        <div class="stop" style.left="{spot.x}%" style.top="{spot.y}px">
          match node {
            :origin(origin) => <OriginStop forecast={forecast} origin={origin}/>
            :flight(position) => <FlightStop
              forecast={forecast}
              at={position}
              is_centered={position == at}
            />
          }
        </div>
      }
    </div>
  </div>
}

pub view Legend() {
  <p class="legend">
    "A delay is carried by"
    for kind in [Carrier.aircraft, :crew, :passengers] {
      <span>
        <span class="symbol" data-carrier={kind.name}><Icon name={kind.drawing}/></span>{kind.name}
      </span>
    }
    <span class="hint">"Choose any flight to center it."</span>
  </p>
}

// A flight keeps its key when a swap moves it in the list, so its box slides to its new place.
fn node_key(forecast: Forecast, node: trail_layout.Node) -> Text {
  match node {
    :flight(at) => "{forecast.day.flights[at].number}"
    :origin(:disruption(index)) => "disruption {index}"
    :origin(:tight(at, link)) => "tight {at} {carrier(link).name} {link.source() else 0}"
    :origin(:start(at, _)) => "start {at}"
  }
}

fn edge_key(forecast: Forecast, edge: Edge) -> Text {
  "{node_key(forecast, edge.from)} to {node_key(forecast, edge.to)}"
}

// Here `x` is in percent, since the stage stretches, and `y` is in pixels from the top.
fn on_stage(drawing: Drawing, point: Point) -> Point {
  Point { x: point.x * 100.0 / drawing.width, y: drawing.height / 2.0 + point.y }
}

// The symbols on a line, which say what carries the delay along it.
view Cargo(forecast: Forecast, edge: Edge, middle: Point) {
  (:flight(from), :flight(to)) = (edge.from, edge.to) else return
  carriers = words.series(edge.links.map(link => carrier(link).name))
  label =
    "{forecast.day.flights[from].number} delays {forecast.day.flights[to].number} by {carriers}"

  <span
    class="cargo"
    role="img"
    aria-label={label}
    data-tip={label}
    style.left="{middle.x}%"
    style.top="{middle.y}px"
  >
    for index, link in edge.links key index { <LinkSymbol day={forecast.day} link={link}/> }
  </span>
}

view OriginStop(forecast: Forecast, origin: Origin) {
  grounding = if origin is :disruption(index) {
    forecast.day.disruptions[index].grounding
  } else {
    none
  }

  <p class="origin" data-tip={grounding.map(it => "Holds {words.grounding(it)}")}>
    <Icon name={origin_drawing(forecast.day, origin)}/>
    <span>{words.origin_name(forecast, origin)}</span>
  </p>
}

view FlightStop(forecast: Forecast, at: Size, is_centered: Bool) {
  leg = forecast.legs[at]

  <button
    class="plain flight"
    class.late={leg.is_late()}
    aria-current={if is_centered { "true" } else { "false" }}
    aria-label="Center flight {leg.flight.number}"
    data-tip="{words.cities(leg.flight)}, {words.lateness(leg)}"
    on.click={desk.center(leg.flight.number)}
  >
    <b>"{leg.flight.number}"</b>
    <small>{words.route(leg.flight)}</small>
    <em>
      if leg.is_late() { "+{leg.delay()} min" } else { "on time" }
    </em>
    if causes(forecast, at).size > 1 { <i class="tie">"tie"</i> }
  </button>
}
