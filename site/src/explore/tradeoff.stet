// What a move gains and what it costs, in one line.
import widgets/toasts
import ../desk
import ../rules/day { Connection }
import ../rules/effects { Effect, passengers_on }
import ../rules/moves { Move }
import ../words

type Tone = gain | loss | neither

pub view Tradeoff(effect: Effect) {
  parts = phrases(effect)

  <span class="tradeoff">
    for index, (tone, text) in parts key index {
      if index > 0 { " " }
      <span>
        <span class={tone.name}>{text}</span>
        if index < parts.size - 1 { "," }
      </span>
    }
  </span>
}

// Makes a move and announces what it did, since the scoreboard may be off the screen.
pub fn try_move(move: Move, effect: Effect) {
  toasts.show("{words.move(move)}. {words.series(phrases(effect).map(it => it.1))}.")
  desk.try_move(move)
}

fn phrases(effect: Effect) -> List<(Tone, Text)> {
  var found = List<(Tone, Text)>()
  minutes = effect.minutes_saved.abs().with_commas()
  if effect.minutes_saved > 0 { found.push((:gain, "Saves {minutes} min")) }
  if effect.minutes_saved == 0 { found.push((:neither, "Saves no time")) }
  if effect.minutes_saved < 0 { found.push((:loss, "Adds {minutes} min")) }
  if not effect.lost.is_empty() { found.push((:loss, "misses {counted(effect.lost)}")) }
  if not effect.rescued.is_empty() { found.push((:gain, "rescues {counted(effect.rescued)}")) }
  if found.size == 1 { found.push((:neither, "misses no more connections")) }
  (put_out, brought) = (effect.put_out_of_hours.size, effect.brought_within_hours.size)
  if put_out > 0 {
    found.push((:loss, "puts {put_out.with_noun("flight")} out of hours"))
  }

  further = effect.further_out_of_hours
  if further.size > 0 {
    (flights, extra) = (further.size.with_noun("flight"), further.values().sum().with_commas())
    found.push((:loss, "takes {flights} further out of hours ({extra} min)"))
  }

  if brought > 0 {
    found.push((:gain, "brings {brought.with_noun("flight")} within hours"))
  }

  if effect.rules_out_swap { found.push((:loss, "rules out a swap that you're trying")) }
  found
}

fn counted(connections: [Connection]) -> Text {
  "{connections.size.with_noun("connection")} ({passengers_on(connections).with_noun("passenger")})"
}
