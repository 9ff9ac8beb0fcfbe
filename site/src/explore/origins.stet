// The day's original causes, how far each spreads, and a slider for when each disruption ends.
import icons { Icon }
import ../desk
import ../rules/clock { last_minute_tomorrow }
import ../rules/day { Day, Disruption }
import ../rules/forecast { Forecast }
import ../rules/spread { Spread, cost, of_each_origin }
import ../words
import ./symbols { origin_drawing }

const slider_step = 5
const slider_span = 6 * 60

// How many of the causes that aren't disruptions are shown before the rest are folded away.
const most_shown = 5

pub view Origins(forecast: Forecast) {
  live spreads = of_each_origin(forecast, desk.origins)
  live disruptions = @spreads.filter(it => it.origin is :disruption(_))
  live others =
    @spreads.filter(it => it.origin is not :disruption(_)).sorted_by(it => -Int(it.legs.size))
  live shown = @disruptions + @others[..min(@others.size, most_shown)]
  live folded = @others[min(@others.size, most_shown)..]

  <section class="panel origins" aria-labelledby="origins">
    <h3 id="origins">"Original causes"</h3>
    if @spreads.is_empty() {
      <p class="muted note">"None. Every flight leaves on time."</p>
    }
    for index, each in @shown key index { <Cause forecast={forecast} spread={each}/> }
    if not @folded.is_empty() {
      <details>
        <summary>{@folded.size.with_noun("more cause")}</summary>
        for index, each in @folded key index { <Cause forecast={forecast} spread={each}/> }
      </details>
    }
  </section>
}

view Cause(forecast: Forecast, spread: Spread) {
  name = words.origin_name(forecast, spread.origin)

  <div class="cause">
    <span class="symbol" data-carrier="origin">
      <Icon name={origin_drawing(forecast.day, spread.origin)}/>
    </span>
    <p class="name">
      if spread.legs.first() is some(first) {
        <button class="link" aria-label="Follow {name}" on.click={desk.center(first.flight.number)}>
          {name}
        </button>
      } else {
        {name}
      }
    </p>
    if spread.origin is :disruption(index) {
      disruption = forecast.day.disruptions[index]
      if disruption.grounding is some(held) {
        <p class="holds note">"Holds {words.grounding(held)}"</p>
      }
      <EndSlider key={name} disruption={disruption}/>
    }
    <p class="reach muted note">{reach(spread)}</p>
  </div>
}

// How many flights an original cause reaches, and what the day would save without it.
fn reach(spread: Spread) -> Text {
  extent = if spread.legs.is_empty() {
    "Delays nothing."
  } else {
    "Delays {spread.legs.size.with_noun("flight")} at {spread.airports().with_noun("airport")}."
  }

  :disruption(index) = spread.origin else return extent
  effect = cost(desk.scenario, desk.outcome, index)
  if spread.legs.is_empty() and effect.minutes_saved == 0 { return extent }
  verb = if effect.minutes_saved < 0 { "loses" } else { "saves" }
  warning = if effect.rules_out_swap { " A swap that you're trying depends on it." } else { "" }

  // A disruption that's no flight's cause can still keep one until its aircraft is grounded.
  lead = if spread.legs.is_empty() { "Delays nothing directly." } else { extent }
  "{lead} Without it, the day {verb} {effect.minutes_saved.abs().with_commas()} min.{warning}"
}

// The slider starts where the disruption would delay nothing, or just after its start if it has
// one. It always covers the end that it first showed, so that its scale doesn't change during a
// drag.
view EndSlider(disruption: Disruption) {
  var first_end = disruption.until

  first_due = first_due_out(desk.untouched.day, disruption) else return
  least = match disruption.grounding {
    some(held) => min((held.start / slider_step + 1) * slider_step, disruption.until)
    none => min(first_due, min(@first_end, disruption.until)) / slider_step * slider_step
  }

  most = min(max(first_due + slider_span, max(@first_end, disruption.until)), last_minute_tomorrow)

  <label class="end">
    <span>"Ends " <b>{clock.time(disruption.until)}</b></span>
    <input
      type="range"
      aria-label="When {disruption.name} ends"
      aria-valuetext={clock.time(disruption.until)}
      min={least}
      max={most}
      step={slider_step}
      value={disruption.until}
      on.input={desk.end_disruption(disruption.name, value)}
    />
  </label>
}

// When the first flight that a disruption could hold is due out. An aircraft may have none left,
// and then it's the start.
fn first_due_out(timetable: Day, disruption: Disruption) -> Int? {
  if disruption.grounding is some(held) {
    next =
      timetable.flights.first_where(it => it.aircraft == held.tail and it.scheduled >= held.start)
    return next.map(it => Int(it.scheduled)) else held.start
  }

  try disruption.flights.filter_map(number => timetable.flight(number)?.scheduled).min()
}
