// A slow model of a scenario, written from README.md. It shares no code with the rules, and has no
// working order: each aircraft and crew has a list of its own, and a swap cuts and joins two of
// those.
import ./day { Aircraft, Connection, Crew, Day, Flight }
import ./moves { Move }

// `rotas` has each aircraft's flights by its tail, and `duties` has each crew's by its name.
// `struck_out` has positions among the moves.
pub data Model {
  day: Day,
  rotas: Map<Text, List<Flight>>,
  duties: Map<Text, List<Flight>>,
  struck_out: Set<Size>,
}

pub fn Model.of(take day: Day, moves: [Move]) -> Model {
  day.flights.sort_by(it => (it.scheduled, it.number))
  rotas = Map.of(
    day.aircraft,
    plane => (Text(plane.tail), lined_up(day.flights.filter(it => it.aircraft == plane.tail))),
  )
  duties = Map.of(
    day.crews,
    crew => (Text(crew.name), lined_up(day.flights.filter(it => it.crew == crew.name))),
  )
  var model = Model { day, rotas, duties, struck_out: Set() }
  for index, move in moves {
    if move is :hold(inbound, outbound, false) and not model.hold(inbound, outbound, false) {
      model.struck_out.add(index)
    }
  }

  for index, move in moves {
    :hold(inbound, outbound, true) = move else continue
    is_released_later = moves[index..].has(:hold(inbound, outbound, false))
    if not model.hold(inbound, outbound, not is_released_later) { model.struck_out.add(index) }
  }

  for index, move in moves {
    if move is :swap(number, tail) and not model.swap(number, tail) { model.struck_out.add(index) }
    if move is :swap_crew(number, name) and not model.swap_crew(number, name) {
      model.struck_out.add(index)
    }
  }

  model
}

// One worker's flights, from the order that they're due out in to the one that it takes them in.
fn lined_up(flights: [Flight]) -> List<Flight> {
  var line =
    flights.filter(it => it.kept_turn is not none).sorted_by(it => (it.kept_turn else 0, it.number))
  for flight in flights.filter(it => it.kept_turn is none) {
    due = (flight.scheduled, flight.number)
    line.insert(line.find_where(it => (it.scheduled, it.number) > due) else line.size, flight)
  }

  line
}

// Whether some flight's links lead back to itself.
pub fn Model.is_deadlocked(self) -> Bool {
  gaps = @gaps()
  @day.flights.any(flight => {
    var reached = Set.of(gaps.filter(it => it.from == flight.number).map(it => it.to))
    while gaps.first_where(it => reached.has(it.from) and not reached.has(it.to)) is some(gap) {
      reached.add(gap.to)
    }

    reached.has(flight.number)
  })
}

// When each flight leaves, by its number. Flights are put back until none needs to be.
pub fn Model.departures(self) -> Map<Int, Int> {
  var leaves = Map.of(@day.flights, it => (Int(it.number), Int(it.scheduled)))
  for disruption in @day.disruptions {
    for number in disruption.flights { leaves[number] = max(leaves[number], disruption.until) }
  }

  for crew in @day.crews {
    first = @duties[crew.name].first() else continue
    leaves[first.number] = max(leaves[first.number], crew.start else 0)
  }

  gaps = @gaps()
  loop {
    while gaps.first_where(it => leaves[it.to] < leaves[it.from] + it.minutes) is some(gap) {
      leaves[gap.to] = leaves[gap.from] + gap.minutes
    }

    (number, until) = @caught_on_ground(leaves) else return leaves
    leaves[number] = until
  }
}

// A flight that would leave while its aircraft is held, and when that ends.
fn Model.caught_on_ground(self, leaves: Map<Int, Int>) -> (Int, Int)? {
  for disruption in @day.disruptions {
    held = disruption.grounding else continue
    for flight in @rotas[held.tail] {
      if held.start <= leaves[flight.number] < disruption.until {
        return (flight.number, disruption.until)
      }
    }
  }

  none
}

pub fn Model.tails(self) -> Map<Int, Text> { owners(@rotas) }
pub fn Model.crews(self) -> Map<Int, Text> { owners(@duties) }

fn owners(lists: Map<Text, List<Flight>>) -> Map<Int, Text> {
  var found = Map<Int, Text>()
  for owner, flights in lists {
    for flight in flights { found[flight.number] = owner }
  }

  found
}

pub fn Model.total_delay(self) -> Int {
  @departures().values().sum() - @day.flights.sum(it => it.scheduled)
}

// Each is the numbers of its two flights.
pub fn Model.missed(self) -> List<(Int, Int)> {
  leaves = @departures()
  @day.connections
    .filter(it => leaves[it.outbound] < leaves[it.inbound] + @transfer_gap(it).minutes)
    .map(it => (Int(it.inbound), Int(it.outbound)))
}

// The minutes by which each flight that's out of hours is so, by its number.
pub fn Model.overruns(self) -> Map<Int, Int> {
  var leaves = @departures(), found = Map<Int, Int>()
  for crew in @day.crews {
    for flight in @duties[crew.name] {
      minutes = leaves[flight.number] + flight.duration - (crew.end else continue)
      if minutes > 0 { found[flight.number] = minutes }
    }
  }

  found
}

// The least time from one flight's leaving to another's.
data Gap { from: Int, to: Int, minutes: Int }

fn Model.gaps(self) -> List<Gap> {
  var gaps = @day.connections.filter(it => it.is_held).map(it => @transfer_gap(it))
  for plane in @day.aircraft { gaps.append(in_turn(@rotas[plane.tail], plane.turnaround)) }
  for crew in @day.crews { gaps.append(in_turn(@duties[crew.name], crew.changeover)) }

  gaps
}

fn Model.transfer_gap(self, connection: Connection) -> Gap {
  inbound = @day.flights.first_where(it => it.number == connection.inbound) else panic("no flight")
  Gap {
    from: inbound.number,
    to: connection.outbound,
    minutes: inbound.duration + connection.transfer,
  }
}

fn in_turn(flights: [Flight], rest: Int) -> List<Gap> {
  List.filled_by(max(flights.size - 1, 0), at => Gap {
    from: flights[at].number,
    to: flights[at + 1].number,
    minutes: flights[at].duration + rest,
  })
}

fn Model.hold(edit self, inbound: Int, outbound: Int, is_held: Bool) -> Bool {
  at = @day.connections.find_where(it => (it.inbound, it.outbound) == (inbound, outbound))
    else return false
  @day.connections[at].is_held = is_held
  if not @is_deadlocked() { return true }
  @day.connections[at].is_held = false
  false
}

// Winds the clock back from the flight's departure until the other aircraft is there too.
fn Model.swap(edit self, number: Int, tail: Str) -> Bool {
  own_tail = @tails().get(number) else return false
  own = @day.aircraft.first_where(it => it.tail == own_tail) else return false
  other = @day.aircraft.first_where(it => it.tail == tail and tail != own_tail) else return false
  (leaves, ours, theirs) = (@departures(), copy @rotas[own.tail], copy @rotas[other.tail])
  cut = ours.find_where(it => it.number == number) else return false
  for now in reverse 0..=leaves[number] {
    if not stands_at(own, ours[..cut], leaves, now, ours[cut].from) { return false }
    flown = theirs.count(it => leaves[it.number] < now)
    if not stands_at(other, theirs[..flown], leaves, now, ours[cut].from) { continue }
    if not can_fly(other, ours[cut..]) or not can_fly(own, theirs[flown..]) { return false }
    @rotas[own.tail] = ours[..cut] + theirs[flown..]
    @rotas[other.tail] = theirs[..flown] + ours[cut..]
    return true
  }

  false
}

fn stands_at(
  plane: Aircraft,
  flown: [Flight],
  leaves: Map<Int, Int>,
  now: Int,
  airport: Str,
) -> Bool {
  last = flown.last() else return plane.base == airport
  last.to == airport and leaves[last.number] + last.duration <= now
}

fn can_fly(plane: Aircraft, flights: [Flight]) -> Bool {
  not flights.any(it => it.passengers > plane.seats or it.duration > plane.range)
}

// Winds the clock back in the same way, and then tries the day with the two lists joined.
fn Model.swap_crew(edit self, number: Int, name: Str) -> Bool {
  own_name = @crews().get(number) else return false
  own = copy @day.crews.first_where(it => it.name == own_name) else return false
  other = copy @day.crews.first_where(it => it.name == name and name != own_name) else return false
  (leaves, ours, theirs) = (@departures(), copy @duties[own.name], copy @duties[other.name])
  cut = ours.find_where(it => it.number == number) else return false
  for now in reverse 0..=leaves[number] {
    if not @is_at(own, ours[..cut], leaves, now, ours[cut].from) { return false }
    flown = theirs.count(it => leaves[it.number] < now)
    if not @is_at(other, theirs[..flown], leaves, now, ours[cut].from) { continue }
    var after = copy self
    after.duties[own.name] = ours[..cut] + theirs[flown..]
    after.duties[other.name] = theirs[..flown] + ours[cut..]
    overruns = after.overruns()
    for traded in [ours[cut..], theirs[flown..]] {
      var place = ours[cut].from
      for flight in traded {
        if flight.from != place or overruns.has(flight.number) { return false }
        place = flight.to
      }
    }

    @duties = after.duties
    return true
  }

  false
}

fn Model.is_at(
  self,
  crew: Crew,
  flown: [Flight],
  leaves: Map<Int, Int>,
  now: Int,
  airport: Str,
) -> Bool {
  if flown.last() is some(last) {
    return last.to == airport and leaves[last.number] + last.duration <= now
  }

  entered = lined_up(@day.flights.filter(it => it.crew == crew.name))
  base = crew.base else entered.first()?.from else return false
  base == airport and now >= (crew.start else 0)
}
