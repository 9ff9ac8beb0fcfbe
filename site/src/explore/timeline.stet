// The whole day on one clock, with a lane for each aircraft or each crew.
import ../airports
import ../desk
import ../rules/causes { causes }
import ../rules/clock
import ../rules/day { Day, Name, Role }
import ../rules/forecast { Forecast, Leg }
import ../rules/hours { minutes_over }
import ../words
import ./symbols { carrier }

// These are in pixels.
const lane_height = 46
const least_hour_width = 62
const thread_gap = 5

// The hours that are drawn, from the start of `first` to the start of `last`.
data Hours { first: Int, last: Int }

fn hours_of(forecast: Forecast) -> Hours {
  earliest = forecast.legs.map(leg => Int(leg.flight.scheduled)).min() else 0
  latest = forecast.legs.map(leg => leg.arrival()).max() else 0
  Hours { first: earliest / 60, last: latest / 60 + 1 }
}

fn Hours.count(self) -> Int { @last - @first }

// These two are percentages of the timeline's width.
fn Hours.length(self, minutes: Int) -> F64 { F64(minutes) * 100.0 / F64(@count() * 60) }
fn Hours.place(self, minute: Int) -> F64 { @length(minute - @first * 60) }

// How far down a worker's lane begins.
fn top_of(lanes: [Name], worker: Str) -> Int {
  lane_height * (lanes.find_where(it => it == worker) else panic("every worker has a lane"))
}

pub view Timeline(forecast: Forecast, at: Size) {
  var role = Role.aircraft
  live hours = hours_of(forecast)
  live lanes = forecast.day.workers(@role)
  live trail = causes.trail(forecast, at)

  // On a narrow screen, it opens at the centered flight.
  task open_at_center {
    await next_draw()
    hours_in = forecast.legs[at].departure / 60 - @hours.first
    Window.scroll("lanes", (hours_in - 1) * least_hour_width, 0)
  }

  <section class="panel timeline" aria-labelledby="timeline">
    <header>
      <h3 id="timeline">"Every flight"</h3>
      <p class="muted note">
        "The line under a late flight is where the timetable had it. A tag marks one that's out of hours."
      </p>
      <button class="link note" on.click={Window.scroll_to("centered")}>
        "Up to flight {forecast.legs[at].flight.number}"
      </button>
      <div class="segmented" role="group" aria-label="Lanes">
        for choice in Role.all {
          <button class="small" aria-pressed={choice == @role} on.click={@role = choice}>
            "By {choice.name}"
          </button>
        }
      </div>
    </header>
    <div id="lanes" class="scroller">
      <div class="names">
        for lane, name in @lanes key name {
          <div style.height="{lane_height}px">
            <span>{name}</span>
            if @role is :crew and words.hours(forecast.day.crews[lane]) is some(text) {
              <small>{text}</small>
            }
          </div>
        }
      </div>
      <div
        class="lanes"
        style.height="{@lanes.size * lane_height}px"
        style.min-width="{@hours.count() * least_hour_width}px"
      >
        for hour in @hours.first..@hours.last {
          <span class="hour" style.left="{@hours.place(hour * 60)}%">{clock.time(hour * 60)}</span>
        }
        match @role {
          :aircraft => <Spares day={forecast.day}/>
          :crew => <Duties day={forecast.day} hours={@hours}/>
        }
        <Threads forecast={forecast} trail={@trail} hours={@hours} lanes={@lanes} role={@role}/>
        for position, leg in forecast.legs key leg.flight.number {
          <Bar
            leg={leg}
            overrun={minutes_over(forecast, leg)}
            hours={@hours}
            top={top_of(@lanes, leg.flight.worker(@role))}
            is_centered={position == at}
            is_on_trail={@trail.any(it => it == position)}
          />
        }
      </div>
    </div>
  </section>
}

view Spares(day: Day) {
  for lane, aircraft in day.aircraft {
    if day.flights.any(flight => flight.aircraft == aircraft.tail) { continue }
    <span class="spare" style.top="{lane * lane_height}px">
      "Spare in {airports.city(aircraft.base)}"
    </span>
  }
}

// Each crew's hours, as far as the timeline goes, and where each reserve is.
view Duties(day: Day, hours: Hours) {
  (earliest, latest) = (hours.first * 60, hours.last * 60)

  for lane, crew in day.crews {
    from = Int(crew.start else earliest).clamp(earliest, latest)
    until = Int(crew.end else latest).clamp(earliest, latest)
    if (crew.start is not none or crew.end is not none) and from < until {
      <i
        class="duty"
        class.starts={crew.start == from}
        class.ends={crew.end == until}
        data-crew={crew.name}
        style.top="{lane * lane_height}px"
        style.left="{hours.place(from)}%"
        style.width="{hours.length(until - from)}%"
      ></i>
    }
    if crew.base is some(base) and not day.flights.any(flight => flight.crew == crew.name) {
      <span class="spare" style.top="{lane * lane_height}px">
        "Reserve in {airports.city(base)}"
      </span>
    }
  }
}

view Bar(leg: Leg, overrun: Int?, hours: Hours, top: Int, is_centered: Bool, is_on_trail: Bool) {
  flight = leg.flight
  summary = "{words.cities(flight)}, leaves {clock.time(leg.departure)}, {words.lateness(leg)}"
    + (overrun.map(minutes => ", {words.overrun(minutes)}") else "")
  width = hours.length(flight.duration)

  if leg.is_late() {
    <i
      class="planned"
      style.top="{top}px"
      style.left="{hours.place(flight.scheduled)}%"
      style.width="{width}%"
    ></i>
  }
  <button
    class="plain bar"
    class.late={leg.is_late()}
    class.out-of-hours={overrun is not none}
    class.on-trail={is_on_trail}
    aria-current={if is_centered { "true" } else { "false" }}
    aria-label="Flight {flight.number}, {summary}"
    data-tip={summary}
    data-flight={flight.number}
    style.top="{top}px"
    style.left="{hours.place(leg.departure)}%"
    style.width="{width}%"
    on.click={desk.center(flight.number)}
  >
    <b>
      "{flight.number}" if leg.is_late() { <em>" +{leg.delay()}"</em> }
    </b>
    <small>{words.route(flight)}</small>
  </button>

  // This is outside the bar, so that a short flight doesn't cut it off.
  if overrun is some(minutes) {
    <span
      class="over"
      aria-hidden="true"
      style.top="{top}px"
      style.left="{hours.place(leg.departure)}%"
    >
      "{minutes} min over"
    </span>
  }
}

// A line from each landing on the trail to the departure that it holds up.
view Threads(forecast: Forecast, trail: [Size], hours: Hours, lanes: [Name], role: Role) {
  <svg class="threads" viewBox="0 0 100 1" preserveAspectRatio="none" aria-hidden="true">
    for to in trail {
      for index, link in causes(forecast, to) key index {
        from = link.source() else continue
        if not trail.has(from) { continue }
        (before, after) = (forecast.legs[from], forecast.legs[to])
        (x1, x2) = (hours.place(before.arrival()), hours.place(after.departure))

        // Tied causes run side by side, so that neither hides the other.
        down = lane_height / 2 + index * thread_gap
        y1 = top_of(lanes, before.flight.worker(role)) + down
        y2 = top_of(lanes, after.flight.worker(role)) + down
        <path data-carrier={carrier(link).name} d="M{x1} {y1} C{x2} {y1} {x1} {y2} {x2} {y2}"/>
      }
    }
  </svg>
}
