// Offers the aircraft that could take over a flight, and says why the others can't.
import widgets/dialog
import ../airports
import ../rules/clock
import ../rules/day { Aircraft }
import ../rules/forecast { Forecast }
import ../rules/offers { SwapOffer, swap_choices }
import ../rules/scenario { Obstacle }
import ../rules/trades { on_ground_from, whereabouts }
import ../words
import ./tradeoff { Tradeoff, try_move }

pub view SwapDialog(forecast: Forecast, at: Size, on.close) {
  live choices = swap_choices(forecast, at)
  leg = forecast.legs[at]

  <dialog.Dialog class="swaps" aria-labelledby="swap-title" on.close={on.close()}>
    <h2 id="swap-title">"Swap the aircraft on flight {leg.flight.number}"</h2>
    <OwnAircraft forecast={forecast} at={at}/>
    if @choices.possible.is_empty() { <p class="alert">"No aircraft can take this flight."</p> }
    <ul class="possible">
      for choice in @choices.possible key choice.aircraft.tail {
        <Choice
          choice={choice}
          number={leg.flight.number}
          own={leg.flight.aircraft}
          on.pick={
            try_move(choice.offer.move, choice.offer.effect)
            on.close()
          }
        />
      }
    </ul>
    if not @choices.refused.is_empty() { <h3>"Not possible"</h3> }
    <ul class="refused">
      for (aircraft, obstacle) in @choices.refused.sorted_by(it => it.1 is :refused(:not_together))
          key aircraft.tail {
        <li>
          <b>{aircraft.tail}</b>" "
          <span>{excuse(forecast, aircraft, obstacle, leg.departure)}</span>
        </li>
      }
    </ul>
    <footer><button on.click={on.close()}>"Close"</button></footer>
  </dialog.Dialog>
}

// Where the flight's aircraft waits, which on a day with a jump may be the wrong airport.
view OwnAircraft(forecast: Forecast, at: Size) {
  leg = forecast.legs[at]
  own = leg.flight.aircraft
  airport =
    whereabouts(forecast, :aircraft, own, leg.departure) else panic("it lands before it leaves")
  since = on_ground_from(forecast, :aircraft, at)

  <p class="muted">
    "{own} is in {airports.city(airport)}"
    if airport == leg.flight.from {
      if since > 0 { " from {clock.time(since)}" }
      " until {clock.time(leg.departure)}. It can trade the rest of its day with an aircraft that's "
      "there at the same time, if each has the seats and the range for the other's flights."
    } else {
      ", but this flight leaves from {airports.city(leg.flight.from)}. "
      "A swap needs both aircraft there."
    }
  </p>
}

view Choice(choice: SwapOffer, number: Int, own: Str, on.pick) {
  <li>
    <div>
      <p><b>{choice.aircraft.tail}</b>" · {choice.aircraft.seats} seats"</p>
      <p class="result">
        "Flight {number} leaves at {clock.time(choice.offer.departure)}. "
        if choice.in_return is some(flight) {
          "{own} takes {flight.number} to {airports.city(flight.to)}."
        } else {
          "{own} is then done for the day."
        }
      </p>
      <Tradeoff effect={choice.offer.effect}/>
    </div>
    <button class="primary" aria-label="Swap with {choice.aircraft.tail}" on.click={on.pick()}>
      "Swap"
    </button>
  </li>
}

fn excuse(forecast: Forecast, aircraft: Aircraft, obstacle: Obstacle, moment: Int) -> Text {
  if obstacle is not :refused(:not_together) { return words.obstacle(obstacle) }
  match whereabouts(forecast, :aircraft, aircraft.tail, moment) {
    some(airport) => "In {airports.city(airport)} at {clock.time(moment)}."
    none => "In the air at {clock.time(moment)}."
  }
}
