// Two lists: what the centered flight is waiting for, and the flights that are waiting on it.
import icons { Icon }
import ../airports
import ../desk
import ../rules/clock
import ../rules/day { Connection, Role }
import ../rules/effects
import ../rules/forecast { Forecast, Leg }
import ../rules/holds { toggle }
import ../words
import ./neighbors { Neighbor }
import ./swap_dialog { SwapDialog }
import ./symbols { LinkSymbol, carrier }
import ./tradeoff { Tradeoff, try_move }

pub view WaitingFor(forecast: Forecast, at: Size) {
  var swapping: Role? = none
  live rows = neighbors.into(forecast, at)
  leg = forecast.legs[at]

  <section class="panel waiting-for" aria-labelledby="waiting-for">
    <header>
      <h3 id="waiting-for">
        <Icon name={icons.arrow_left}/>"What {leg.flight.number} is waiting for"
      </h3>
      <div class="swap-buttons">
        for role in Role.all {
          <button class="small" on.click={@swapping = role}>
            <Icon name={icons.arrow_left_right}/>"Swap {role.name}…"
          </button>
        }
      </div>
    </header>
    if @swapping is some(role) {
      <SwapDialog forecast={forecast} role={role} at={at} on.close={@swapping = none}/>
    }
    <ul>
      for index, row in @rows key index {
        <Row forecast={forecast} row={row} other={row.link.source()} is_inbound={true}/>
      }
    </ul>
    <p class="muted note">
      if @rows.is_empty() {
        "Nothing. It's the first flight for its aircraft and its crew."
      } else {
        "It leaves at the latest of {clock.time(leg.flight.scheduled)} (the dashed line) and all that it has to wait for."
      }
    </p>
  </section>
}

pub view WaitingOn(forecast: Forecast, at: Size) {
  live rows = neighbors.out_of(forecast, at)

  <section class="panel waiting-on" aria-labelledby="waiting-on">
    <h3 id="waiting-on">
      "Who is waiting on {forecast.legs[at].flight.number}"<Icon name={icons.arrow_right}/>
    </h3>
    <ul>
      for index, row in @rows key index {
        <Row forecast={forecast} row={row} other={row.to} is_inbound={false}/>
      }
    </ul>
    if @rows.is_empty() {
      <p class="muted note">"Nobody. Its aircraft, its crew and its passengers all finish here."</p>
    }
  </section>
}

// `other` is the flight at the far end of the link.
view Row(forecast: Forecast, row: Neighbor, other: Size?, is_inbound: Bool) {
  <li class.holding={row.is_cause()} data-carrier={carrier(row.link).name}>
    <LinkSymbol day={forecast.day} link={row.link}/>
    <p class="what">
      <b>{row.subject(forecast)}</b>
      if other is some(position) {
        <FlightLink leg={forecast.legs[position]} is_inbound={is_inbound}/>
      }
    </p>
    <b class="ready">{clock.time(row.ready)}</b>
    <small class="working">{row.working(forecast)}</small>
    <small class="standing" class.missed={row.standing is :missed(_)}>{row.standing.label()}</small>
    <Gauge leg={forecast.legs[row.to]} ready={row.ready}/>
    if row.connection(forecast) is some(connection) {
      <Hold connection={connection} is_missed={row.standing is :missed(_)}/>
    }
  </li>
}

// Passengers who will make their flight anyway have no need of a hold.
view Hold(connection: Connection, is_missed: Bool) {
  live move = toggle(connection)
  live after = desk.scenario.preview(@move)
  live effect = effects.of_move(desk.outcome, @after)

  if not connection.is_held and not is_missed { return }
  if @after.obstacle(@move) is some(reason) {
    <small class="action muted">{words.obstacle(reason)}</small>
    return
  }

  <div class="action">
    <button class="small" aria-label={words.move(@move)} on.click={try_move(@move, @effect)}>
      if connection.is_held { "Release" } else { "Hold" }
    </button>
    <Tradeoff effect={@effect}/>
  </div>
}

view FlightLink(leg: Leg, is_inbound: Bool) {
  flight = leg.flight
  place = if is_inbound {
    "from {airports.city(flight.from)}"
  } else {
    "to {airports.city(flight.to)}"
  }

  if is_inbound { " on " } else { " for " }
  <button class="link" on.click={desk.center(flight.number)}>"{flight.number} {place}"</button>
}

// A bar that ends when the link is ready. The flight's scheduled time is always at the same place
// on it, and a flight's bars all have one scale, so the longest is the one that it waits for.
view Gauge(leg: Leg, ready: Int) {
  scheduled_at = 35
  minutes_shown = max(leg.delay(), 60)
  end = scheduled_at + (ready - leg.flight.scheduled) * (100 - scheduled_at) / minutes_shown

  <span class="gauge" aria-hidden="true">
    <i class="filled" style.width="{end.clamp(2, 100)}%"></i>
    <i class="due" style.left="{scheduled_at}%"></i>
  </span>
}
