// Why a flight is late, and how far its delay goes.
import ./clock { LateMinute }
import ./day { Day }
import ./forecast { Forecast }
import ./links { Link, time_needed }

part proofs/causes

// Where a delay begins. A `tight` link would make the flight `at` late even if the flight before it
// were on time. A `start` is that of the crew whose first flight is `at`.
pub type Origin =
  | disruption(index: Size)
  | tight(at: Size, link: Link)
  | start(at: Size, minute: LateMinute)

// The links that a late flight leaves on the very minute of. If several tie, all of them are here.
pub fn causes(forecast: Forecast, at: Size) -> List<Link> {
  require at < forecast.legs.size
  spec leg = forecast.legs[at]
  spec is_late = leg.departure > leg.flight.scheduled
  claim every link: Link {
    result.has(link)
      == (is_late and leg.waits.any(it => it.link == link and it.ready == leg.departure))
  }

  claim result.is_empty() == not is_late
  claim result.all_distinct(link => link)

  late = forecast.legs[at]
  if not late.is_late() { return [] }
  late.waits.filter(wait => wait.ready == late.departure).map(wait => wait.link)
}

// Whether the timetable itself leaves too little time between two linked flights. No delay is in
// it.
spec fn is_too_tight(day: Day, from: Size, to: Size, link: Link) -> Bool {
  require from < day.flights.size and to < day.flights.size

  (inbound, outbound) = (day.flights[from], day.flights[to])
  inbound.scheduled + inbound.duration + time_needed(day, link) > outbound.scheduled
}

// The delay that begins at one of a flight's causes, if any does. A link is tight just when the
// delay grows as it crosses it.
pub fn own_origin(forecast: Forecast, at: Size, cause: Link) -> Origin? {
  // An original cause is a disruption, a crew's start, or a link that the timetable leaves too
  // little time for.
  claim if at < forecast.legs.size and causes(forecast, at).has(cause) {
    match cause {
      :disruption(index) => result == Origin.disruption(index)
      :start(minute) => result == Origin.start(at, minute)
      :aircraft(from) | :crew(from) | :passengers(from, _) => if is_too_tight(
        forecast.day, from, at, cause,
      ) {
        result == Origin.tight(at, cause)
      } else {
        result is none
      }
    }
  }

  if cause is :disruption(index) { return :disruption(index) }
  if cause is :start(minute) { return :start(at, minute) }
  (before, after) = (try forecast.legs.get(try cause.source()), try forecast.legs.get(at))
  if after.delay() > before.delay() { :tight(at, cause) } else { none }
}

// Whether following causes back from a flight, down any side of a tie, can end at this origin.
spec fn traces_to(forecast: Forecast, at: Size, origin: Origin) -> Bool {
  require at < forecast.legs.size
  decreases at

  any link in causes(forecast, at) {
    own_origin(forecast, at, link) == origin
      or (link.source() is some(from) and from < at and traces_to(forecast, from, origin))
  }
}

// The original causes of each flight's delay, by the flight's position. No delay goes unexplained,
// and no flight that's on time is blamed on anything.
pub fn origins(forecast: Forecast) -> List<Set<Origin>> {
  claim result.size == forecast.legs.size
  claim every at in 0..result.size {
    every origin: Origin { result[at].has(origin) == traces_to(forecast, at, origin) }
  }

  claim every at in 0..result.size { forecast.legs[at].is_late() == (result[at].size > 0) }

  var all = List<Set<Origin>>()
  for at in 0..forecast.legs.size { all.push(gather(forecast, at, all)) }

  all
}

// Joins the origins of a flight's causes, given those of every `earlier` flight.
fn gather(forecast: Forecast, at: Size, earlier: [Set<Origin>]) -> Set<Origin> {
  proved require earlier.size == at < forecast.legs.size
  proved require every from in 0..at { forecast.legs[from].is_late() == (earlier[from].size > 0) }
  claim forecast.legs[at].is_late() == (result.size > 0)
  claim every origin: Origin {
    result.has(origin) == any link in causes(forecast, at) {
      own_origin(forecast, at, link) == origin
        or (link.source() is some(from) and from < at and earlier[from].has(origin))
    }
  }

  links = causes(forecast, at)
  var found = Set<Origin>()
  for index, link in links {
    invariant every origin: Origin {
      found.has(origin) == any done in links[..index] {
        own_origin(forecast, at, done) == origin
          or (done.source() is some(from) and from < at and earlier[from].has(origin))
      }
    }

    if own_origin(forecast, at, link) is some(origin) { found.add(origin) }
    if link.source() is some(from) { add_all(edit found, earlier[from]) }
  }

  found
}

fn add_all(edit found: Set<Origin>, more: Set<Origin>) {
  claim (found.size > 0) == ((old found).size > 0 or more.size > 0)
  claim every origin: Origin {
    found.has(origin) == ((old found).has(origin) or more.has(origin))
  }

  for origin in more { found.add(origin) }
}

// Whether one of the causes of the flight `to` comes from the flight `from`.
pub spec fn is_held_up_by(forecast: Forecast, to: Size, from: Size) -> Bool {
  from < to < forecast.legs.size and any link in causes(forecast, to) { link.source() == from }
}

// Whether a chain of causes leads from one flight to another. A flight leads to itself.
pub spec fn leads_to(forecast: Forecast, from: Size, to: Size) -> Bool {
  claim if result { from == to or from < to < forecast.legs.size }
  decreases to

  from == to or any before in 0..to {
    is_held_up_by(forecast, to, before) and leads_to(forecast, from, before)
  }
}

// Whether one such chain has just this many links.
pub spec fn is_links_apart(forecast: Forecast, from: Size, to: Size, links: Int) -> Bool {
  decreases max(links, 0)

  if links <= 0 { return links == 0 and from == to }
  any next in 0..=to {
    is_held_up_by(forecast, next, from) and is_links_apart(forecast, next, to, links - 1)
  }
}

// The flights whose delays lead to this one's, each with the fewest links between the two. The
// flight itself is there too, at 0.
pub fn upstream(forecast: Forecast, at: Size) -> Map<Size, Int> {
  require at < forecast.legs.size
  claim every from: Size { result.has(from) == leads_to(forecast, from, at) }
  claim every from, links in result { from <= at and is_links_apart(forecast, from, at, links) }
  claim every from, links in result {
    every fewer in 0..links { not is_links_apart(forecast, from, at, fewer) }
  }

  var steps = Map<Size, Int>()
  steps[at] = 0
  for position in reverse 0..at + 1 {
    invariant are_upstream(forecast, at, steps)
    invariant every to in position..=at { is_followed_back(forecast, steps, to) }

    back = 1 + (steps.get(position) else continue)
    spec before = steps
    links = causes(forecast, position)
    for index, link in links {
      invariant are_upstream(forecast, at, steps)
      invariant every from, count in before { steps.has(from) and steps[from] <= count }
      invariant every to in position..=at { steps.get(to) == before.get(to) }
      invariant every done in links[..index] {
        if done.source() is some(from) { steps.has(from) and steps[from] <= back }
      }

      from = link.source() else continue
      prove is_held_up_by(forecast, position, from)
      proof chain_grows_backward(forecast, from, position, at)
      prove is_links_apart(forecast, from, at, back)
      steps[from] = min(back, steps.get(from) else back)
    }
  }

  prove every from: Size {
    if leads_to(forecast, from, at) { steps.has(from) }
  } by {
    upstream_is_whole(forecast, steps, at, from, at)
  }

  prove every from, links in steps {
    every fewer in 0..links { not is_links_apart(forecast, from, at, fewer) }
  } by {
    no_chain_is_shorter(forecast, steps, at, from, fewer)
  }

  steps
}

// The flights that are late because of this one, directly or not, in working order.
pub fn downstream(forecast: Forecast, at: Size) -> List<Size> {
  require at < forecast.legs.size
  claim every to: Size { result.has(to) == (to != at and leads_to(forecast, at, to)) }
  claim every index in 1..result.size { result[index - 1] < result[index] }
  claim every to in result { at < to < forecast.legs.size and forecast.legs[to].is_late() }

  var reached = Set.of([at]), found = List<Size>()
  for position in at + 1..forecast.legs.size {
    invariant every to: Size {
      reached.has(to) == (to < position and leads_to(forecast, at, to))
    }

    invariant every to: Size { found.has(to) == (to != at and reached.has(to)) }

    if causes(forecast, position).any(link => link.source() is some(from) and reached.has(from)) {
      reached.add(position)
      found.push(position)
    }
  }

  found
}

// A flight's whole trail: the flight itself and those upstream of it, and then those downstream.
pub fn trail(forecast: Forecast, at: Size) -> List<Size> {
  require at < forecast.legs.size
  claim every position: Size {
    result.has(position) == (leads_to(forecast, position, at) or leads_to(forecast, at, position))
  }

  upstream(forecast, at).keys() + downstream(forecast, at)
}
