// The whole day's totals, and the moves that are being tried on it.
import icons { Icon }
import widgets/toasts
import ../desk
import ../rules/effects { Effect, passengers_on, total_delay }
import ../rules/forecast { Forecast }
import ../rules/hours { minutes_over, out_of_hours }
import ../rules/moves { Move, Obstacle }
import ../words
import ./tradeoff { Tradeoff }

pub view Scoreboard() {
  (before, now) = (desk.untouched, desk.forecast)

  <section class="panel" aria-labelledby="whole-day" tabindex="-1">
    <h3 id="whole-day">"The whole day"</h3>
    <dl class="totals">
      <Total label="Minutes of delay" before={total_delay(before)} now={total_delay(now)}/>
      <Total label="Flights late" before={count_late(before)} now={count_late(now)}/>
      <Total label="Missed connections" before={before.missed().size} now={now.missed().size}/>
      <Total
        label="Flights out of hours"
        before={out_of_hours(before).size}
        now={out_of_hours(now).size}
      />
    </dl>
    <div class="troubles">
      <OutOfHours forecast={now}/>
      <Missed forecast={now}/>
    </div>
  </section>
}

fn count_late(forecast: Forecast) -> Int { forecast.legs.count(leg => leg.is_late()) }

view Total(label: Str, before: Int, now: Int) {
  <div>
    <dt>{label}</dt>
    <dd>
      <b class.better={now < before} class.worse={now > before}>{now.with_commas()}</b>
      if now != before { " " <small>"was {before.with_commas()}"</small> }
    </dd>
  </div>
}

view OutOfHours(forecast: Forecast) {
  if out_of_hours(forecast).is_empty() {
    <p class="muted note">"No flight is out of hours."</p>
    return
  }

  <div class="overruns note">
    <p>"Out of hours:"</p>
    for leg in forecast.legs key leg.flight.number {
      minutes = minutes_over(forecast, leg) else continue
      <button class="link" on.click={desk.center(leg.flight.number)}>
        "{leg.flight.number} by {minutes} min"
      </button>
    }
  </div>
}

view Missed(forecast: Forecast) {
  missed = forecast.missed()

  if missed.is_empty() {
    <p class="muted note">"No passengers are left behind."</p>
    return
  }

  <div class="missed note">
    <p>"{passengers_on(missed).with_noun("passenger")} left behind:"</p>
    for index, connection in missed key index {
      <button class="link" on.click={desk.center(connection.outbound)}>
        "{connection.passengers} from {connection.inbound} to {connection.outbound}"
      </button>
    }
  </div>
}

pub view Moves() {
  live each_effect = effects.of_each_move(desk.scenario)
  live struck_out = desk.outcome.lapsed.size
  live standing = desk.scenario.moves.size - @struck_out

  fn keep() {
    dropped = if @struck_out > 0 { ", and {counted(@struck_out)} dropped" } else { "" }
    toasts.show("{counted(@standing)} kept{dropped}.")
    desk.keep_moves()
  }

  <section class="panel moves" aria-labelledby="trying">
    <header>
      <h3 id="trying">"You're trying"</h3>
      <button class="link" on.click={desk.take_back_all()}>"Take all back"</button>
    </header>
    <ol>
      for index, move in desk.scenario.moves key index {
        <Tried
          move={move}
          effect={@each_effect[index]}
          obstacle={desk.outcome.lapsed.get(index)}
          on.remove={desk.take_back(index)}
        />
      }
    </ol>
    if @standing > 0 {
      <button class="primary" on.click={keep()}>
        <Icon name={icons.check}/>"Keep these moves"
      </button>
    }
  </section>
}

fn counted(moves: Int) -> Text { moves.with_noun("move was", "moves were") }

view Tried(move: Move, effect: Effect, obstacle: Obstacle?, on.remove) {
  <li class.lapsed={obstacle is not none}>
    <div>
      <p>{words.move(move)}</p>
      if obstacle is some(reason) {
        <small>"No longer possible. {words.obstacle(reason)}"</small>
      } else {
        <Tradeoff effect={effect}/>
      }
    </div>
    <button
      class="ghost icon small"
      aria-label="Take back: {words.move(move)}"
      data-tip="Take back"
      on.click={on.remove()}
    >
      <Icon name={icons.x}/>
    </button>
  </li>
}
