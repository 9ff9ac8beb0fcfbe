// Offers the aircraft or the crews that could take over a flight, and says why the others can't.
import widgets/dialog
import ../airports
import ../rules/clock
import ../rules/day { Day, Flight, Role }
import ../rules/forecast { Forecast }
import ../rules/moves { Obstacle }
import ../rules/offers { SwapOffer, swap_choices }
import ../rules/trades { on_ground_from, whereabouts }
import ../words
import ./tradeoff { Tradeoff, try_move }

pub view SwapDialog(forecast: Forecast, role: Role, at: Size, on.close) {
  live choices = swap_choices(forecast, role, at)
  leg = forecast.legs[at]

  <dialog.Dialog class="swaps" aria-labelledby="swap-title" on.close={on.close()}>
    <h2 id="swap-title">"Swap the {role.name} on flight {leg.flight.number}"</h2>
    <OwnWorker forecast={forecast} role={role} at={at}/>
    if @choices.possible.is_empty() { <p class="alert">"No {role.name} can take this flight."</p> }
    <ul class="possible">
      for choice in @choices.possible key choice.worker {
        <Choice
          choice={choice}
          day={forecast.day}
          role={role}
          flight={leg.flight}
          on.pick={
            try_move(choice.offer.move, choice.offer.effect)
            on.close()
          }
        />
      }
    </ul>
    if not @choices.refused.is_empty() { <h3>"Not possible"</h3> }
    <ul class="refused">
      for (worker, obstacle) in @choices.refused.sorted_by(it => is_apart(it.1)) key worker {
        <li>
          <b>{worker}</b>" "
          <span>
            if is_apart(obstacle) {
              {elsewhere(forecast, role, worker, leg.departure)}
            } else {
              {words.obstacle(obstacle)}
            }
          </span>
        </li>
      }
    </ul>
    <footer><button on.click={on.close()}>"Close"</button></footer>
  </dialog.Dialog>
}

// Where the flight's own worker waits, which on a day with a jump may be the wrong airport.
view OwnWorker(forecast: Forecast, role: Role, at: Size) {
  leg = forecast.legs[at]
  own = leg.flight.worker(role)
  airport =
    whereabouts(forecast, role, own, leg.departure) else panic("it's there before it leaves")
  since = max(on_ground_from(forecast, role, at), forecast.day.start_of(role, own))

  <p class="muted">
    "{subject(role, own)} is in {airports.city(airport)}"
    if airport == leg.flight.from {
      if since > 0 { " from {clock.time(since)}" }
      " until {clock.time(leg.departure)}. It can trade the rest of its day with "
      match role {
        :aircraft => "an aircraft that's there at the same time, if each has the seats and the range "
        :crew => "a crew that's there at the same time, if each has the hours "
      }
      "for the other's flights."
    } else {
      ", but this flight leaves from {airports.city(leg.flight.from)}. "
      "A swap needs both {words.plural(role)} there."
    }
  </p>
}

view Choice(choice: SwapOffer, day: Day, role: Role, flight: Flight, on.pick) {
  own = subject(role, flight.worker(role))
  limit = match role {
    :aircraft => day.find_aircraft(choice.worker).map(it => "{it.seats} seats")
    :crew => if day.find_crew(choice.worker) is some(crew) { words.hours(crew) } else { none }
  }

  <li>
    <div>
      <p>
        <b>{choice.worker}</b> if limit is some(text) { " · {text}" }
      </p>
      <p class="result">
        "Flight {flight.number} leaves at {clock.time(choice.offer.departure)}. "
        if choice.in_return is some(taken) {
          "{own} takes {taken.number} to {airports.city(taken.to)}."
        } else {
          "{own} is then done for the day."
        }
      </p>
      <Tradeoff effect={choice.offer.effect}/>
    </div>
    <button class="primary" aria-label="Swap with {choice.worker}" on.click={on.pick()}>
      "Swap"
    </button>
  </li>
}

fn subject(role: Role, worker: Str) -> Text {
  if role is :crew { "Crew {worker}" } else { worker }
}

fn is_apart(obstacle: Obstacle) -> Bool { obstacle is :refused(:not_together(_)) }

// Where a worker is instead, as the flight leaves.
fn elsewhere(forecast: Forecast, role: Role, worker: Str, moment: Int) -> Text {
  if forecast.day.base_of(role, worker) is none { return "Has no base and no flights." }
  start = forecast.day.start_of(role, worker)
  if moment < start { return "Doesn't start until {clock.time(start)}." }
  match whereabouts(forecast, role, worker, moment) {
    some(airport) => "In {airports.city(airport)} at {clock.time(moment)}."
    none => "In the air at {clock.time(moment)}."
  }
}
