// Why a flight is late, and how far its delay goes.
import ./day { Day }
import ./forecast { Forecast }
import ./links { Link, time_needed }

// Where a delay begins. A `tight` link would make the flight `at` late even if the flight before it
// were on time.
pub type Origin = disruption(index: Size) | tight(at: Size, link: Link)

// The links that a late flight leaves on the very minute of. If several tie, all of them are here.
pub fn causes(forecast: Forecast, at: Size) -> List<Link> {
  require at < forecast.legs.size
  spec leg = forecast.legs[at]
  spec is_late = leg.departure > leg.flight.scheduled
  claim every link: Link {
    result.has(link)
      == (is_late and leg.waits.any(it => it.link == link and it.ready == leg.departure))
  }

  claim result.is_empty() == not is_late

  late = forecast.legs[at]
  if not late.is_late() { return [] }
  late.waits.filter(wait => wait.ready == late.departure).map(wait => wait.link)
}

// Whether the timetable itself leaves too little time between two linked flights. No delay is in
// it.
spec fn is_too_tight(day: Day, from: Size, to: Size, link: Link) -> Bool {
  require from < day.flights.size and to < day.flights.size

  (inbound, outbound) = (day.flights[from], day.flights[to])
  inbound.scheduled + inbound.duration + time_needed(day, link) > outbound.scheduled
}

// The delay that begins at one of a flight's causes, if any does. A link is tight just when the
// delay grows as it crosses it.
pub fn own_origin(forecast: Forecast, at: Size, cause: Link) -> Origin? {
  // An original cause is a disruption, or a link that the timetable leaves too little time for.
  claim if at < forecast.legs.size and causes(forecast, at).has(cause) {
    match cause {
      :disruption(index) => result == Origin.disruption(index)
      :aircraft(from) | :crew(from) | :passengers(from, _) => if is_too_tight(
        forecast.day, from, at, cause,
      ) {
        result == Origin.tight(at, cause)
      } else {
        result is none
      }
    }
  }

  if cause is :disruption(index) { return :disruption(index) }
  (before, after) = (try forecast.legs.get(try cause.source()), try forecast.legs.get(at))
  if after.delay() > before.delay() { :tight(at, cause) } else { none }
}

// Whether following causes back from a flight, down any side of a tie, can end at this origin.
spec fn traces_to(forecast: Forecast, at: Size, origin: Origin) -> Bool {
  require at < forecast.legs.size
  decreases at

  any link in causes(forecast, at) {
    own_origin(forecast, at, link) == origin
      or (link.source() is some(from) and from < at and traces_to(forecast, from, origin))
  }
}

// The original causes of each flight's delay, by the flight's position. No delay goes unexplained,
// and no flight that's on time is blamed on anything.
pub fn origins(forecast: Forecast) -> List<Set<Origin>> {
  claim result.size == forecast.legs.size
  claim every at in 0..result.size {
    every origin: Origin { result[at].has(origin) == traces_to(forecast, at, origin) }
  }

  claim every at in 0..result.size { forecast.legs[at].is_late() == (result[at].size > 0) }

  var all = List<Set<Origin>>()
  for at in 0..forecast.legs.size { all.push(gather(forecast, at, all)) }

  all
}

// Joins the origins of a flight's causes, given those of every `earlier` flight.
fn gather(forecast: Forecast, at: Size, earlier: [Set<Origin>]) -> Set<Origin> {
  proved require earlier.size == at < forecast.legs.size
  proved require every from in 0..at { forecast.legs[from].is_late() == (earlier[from].size > 0) }
  claim forecast.legs[at].is_late() == (result.size > 0)
  claim every origin: Origin {
    result.has(origin) == any link in causes(forecast, at) {
      own_origin(forecast, at, link) == origin
        or (link.source() is some(from) and from < at and earlier[from].has(origin))
    }
  }

  links = causes(forecast, at)
  var found = Set<Origin>()
  for index, link in links {
    invariant every origin: Origin {
      found.has(origin) == any done in links[..index] {
        own_origin(forecast, at, done) == origin
          or (done.source() is some(from) and from < at and earlier[from].has(origin))
      }
    }

    if own_origin(forecast, at, link) is some(origin) { found.add(origin) }
    if link.source() is some(from) { add_all(edit found, earlier[from]) }
  }

  found
}

fn add_all(edit found: Set<Origin>, more: Set<Origin>) {
  claim (found.size > 0) == ((old found).size > 0 or more.size > 0)
  claim every origin: Origin {
    found.has(origin) == ((old found).has(origin) or more.has(origin))
  }

  for origin in more { found.add(origin) }
}

// The flights whose delays lead to this one's, each with the fewest links between the two. The
// flight itself is there too, at 0.
pub fn upstream(forecast: Forecast, at: Size) -> Map<Size, Int> {
  var steps = Map<Size, Int>()
  steps[at] = 0
  for position in reverse 0..=at {
    back = 1 + (steps.get(position) else continue)
    for link in causes(forecast, position) {
      from = link.source() else continue
      steps[from] = min(back, steps.get(from) else back)
    }
  }

  steps
}

// The flights that are late because of this one, directly or not, in working order.
pub fn downstream(forecast: Forecast, at: Size) -> List<Size> {
  var reached = Set.of([at]), found = List<Size>()
  for position in at + 1..forecast.legs.size {
    if causes(forecast, position).any(link => link.source() is some(from) and reached.has(from)) {
      reached.add(position)
      found.push(position)
    }
  }

  found
}
