// What a move gains and what it costs, in one line.
import ../rules/day { Connection }
import ../rules/effects { Effect, passengers_on }

pub view Tradeoff(effect: Effect) {
  <span class="tradeoff">
    if effect.minutes_saved > 0 {
      <b class="gain">"Saves {effect.minutes_saved.with_commas()} min"</b>
    } else if effect.minutes_saved < 0 {
      <b class="loss">"Adds {effect.minutes_saved.abs().with_commas()} min"</b>
    } else {
      <b>"Saves no time"</b>
    }
    if not effect.lost.is_empty() { " · " <b class="loss">"misses {counted(effect.lost)}"</b> }
    if not effect.rescued.is_empty() {
      " · " <b class="gain">"rescues {counted(effect.rescued)}"</b>
    }
    if effect.lost.is_empty() and effect.rescued.is_empty() { " · no more missed connections" }
  </span>
}

fn counted(connections: [Connection]) -> Text {
  "{connections.size.with_noun("connection")} ({passengers_on(connections).with_noun("passenger")})"
}
