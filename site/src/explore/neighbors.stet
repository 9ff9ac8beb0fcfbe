// The links into and out of one flight, with how each of them stands.
import ../rules/causes { causes }
import ../rules/clock
import ../rules/day { Connection }
import ../rules/forecast { Forecast, Wait }
import ../rules/links { Link, time_needed }
import ../words

pub type Standing = cause | tied | spare(minutes: Int) | missed(minutes: Int)

// A link into the flight `to`. It isn't required if it's a connection that isn't held.
pub data Neighbor { link: Link, to: Size, ready: Int, standing: Standing }

pub fn into(forecast: Forecast, at: Size) -> List<Neighbor> {
  require at < forecast.legs.size

  // Every required link has a row. Each cause is marked, as tied just if there's another.
  spec all = causes(forecast, at)
  claim every wait in forecast.legs[at].waits {
    result.any(row => row.link == wait.link and row.ready == wait.ready)
  }

  claim every row in result {
    row.to == at
      and (row.standing is :cause | :tied) == all.has(row.link)
      and (row.standing is :tied) == (all.has(row.link) and all.any(other => other != row.link))
  }

  // Any other row says by how much its link is early, or too late.
  claim every row in result {
    match row.standing {
      :spare(minutes) => minutes >= 0 and row.ready + minutes == forecast.legs[at].departure
      :missed(minutes) => minutes > 0 and row.ready - minutes == forecast.legs[at].departure
      :cause | :tied => true
    }
  }

  (departure, holding) = (forecast.legs[at].departure, causes(forecast, at))
  prove if holding.size > 1 { holding[0] != holding[1] }
  waits = forecast.legs[at].waits + unheld(forecast, at)
  waits.sorted_by(wait => rank(wait.link)).map(wait => {
    standing: Standing = if holding.has(wait.link) {
      if holding.size > 1 { :tied } else { :cause }
    } else if wait.ready <= departure {
      :spare(departure - wait.ready)
    } else {
      :missed(wait.ready - departure)
    }

    Neighbor { link: wait.link, to: at, ready: wait.ready, standing }
  })
}

pub fn out_of(forecast: Forecast, at: Size) -> List<Neighbor> {
  // Every flight that waits on this one has a row, and every row comes from this one.
  claim every to, leg in forecast.legs {
    every wait in leg.waits {
      if wait.link.source() == at { result.any(row => row.to == to and row.link == wait.link) }
    }
  }

  claim every row in result { row.link.source() == at }

  var found = List<Neighbor>()
  for to in 0..forecast.legs.size {
    found.append(into(forecast, to).filter(neighbor => neighbor.link.source() == at))
  }

  found.sorted_by(neighbor => rank(neighbor.link))
}

// The connections into a flight that it won't wait for.
fn unheld(forecast: Forecast, at: Size) -> List<Wait> {
  var waits = List<Wait>()
  for index, connection in forecast.day.connections {
    if connection.is_held or connection.outbound != forecast.legs[at].flight.number { continue }
    from = forecast.day.position_of(connection.inbound) else continue
    ready = forecast.legs[from].arrival() + connection.transfer
    waits.push(Wait { link: :passengers(from, index), ready })
  }

  waits
}

// A row keeps its place in this order when its connection is held or released.
fn rank(link: Link) -> (Int, Int) {
  match link {
    :aircraft(_) => (0, 0)
    :crew(_) | :start(_) => (1, 0)
    :passengers(_, index) => (2, index)
    :disruption(index) => (3, index)
  }
}

pub fn Neighbor.is_cause(self) -> Bool { @standing is :cause | :tied }

pub fn Neighbor.connection(self, forecast: Forecast) -> Connection? {
  :passengers(_, index) = @link else return none
  forecast.day.connections[index]
}

// What the link brings, such as "Crew Okafor".
pub fn Neighbor.subject(self, forecast: Forecast) -> Text {
  flight = forecast.day.flights[@to]
  match @link {
    :aircraft(_) => "Aircraft {flight.aircraft}"
    :crew(_) | :start(_) => "Crew {flight.crew}"
    :passengers(_, index) => forecast.day.connections[index].passengers.with_noun("passenger")
    :disruption(index) => forecast.day.disruptions[index].name
  }
}

// The sum behind the time at which it's ready.
pub fn Neighbor.working(self, forecast: Forecast) -> Text {
  if @link is :disruption(index) and forecast.day.disruptions[index].grounding is some(held) {
    return "Holds {words.grounding(held)}"
  }

  if @link is :start(minute) { return "Starts at {clock.time(minute)}" }
  from = @link.source() else return "An original cause"
  landing = clock.time(forecast.legs[from].arrival())
  sum = "Lands {landing} + {time_needed(forecast.day, @link)} min"
  connection = @connection(forecast) else return "{sum} {words.activity(@link)}"
  "{sum}, {if connection.is_held { "held" } else { "not held" }}"
}

pub fn Standing.label(self) -> Text {
  match self {
    :cause => "Cause"
    :tied => "Tied cause"
    :spare(0) => "Just in time"
    :spare(minutes) => "{minutes} min to spare"
    :missed(minutes) => "Missed by {minutes} min"
  }
}
