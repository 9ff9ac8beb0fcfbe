import ../rules/fixtures/builders { held }
import ../rules/fixtures/generated { odd_day, random_moves }
import ../rules/model { Model }
import ../rules/scenario { Scenario }

test "every connection that's lost or rescued is counted, with its passengers" {
  lost = [held(1, 2), Connection { ..held(1, 3), passengers: 5 }]
  rescued = [held(4, 5), held(4, 6), held(4, 7)]
  expect phrases(Effect { minutes_saved: -1200, lost, rescued }) == [
    (:loss, "Adds 1,200 min"),
    (:loss, "misses 2 connections (17 passengers)"),
    (:gain, "rescues 3 connections (36 passengers)"),
  ]
}

test "a move can put some flights out of hours and bring others within them, and says both" {
  effect = Effect {
    minutes_saved: 0,
    lost: [],
    rescued: [],
    put_out_of_hours: [1, 2],
    brought_within_hours: [3],
  }

  expect phrases(effect)[2..]
    == [(:loss, "puts 2 flights out of hours"), (:gain, "brings 1 flight within hours")]
}

// What a price has to say about hours, given the minutes by which flights are out of them.
fn news_of_hours(before: Map<Int, Int>, after: Map<Int, Int>) -> List<(Tone, Text)> {
  worse = after.filter((number, minutes) => minutes > (before.get(number) else 0)).keys()
  (put_out, further) = (worse.count(it => not before.has(it)), worse.filter(it => before.has(it)))
  extra = further.sum(it => after[it] - before[it]).with_commas()
  brought = before.count((number, _) => not after.has(number))

  var news = List<(Tone, Text)>()
  if put_out > 0 {
    news.push((:loss, "puts {put_out.with_noun("flight")} out of hours"))
  }

  if not further.is_empty() {
    flights = further.size.with_noun("flight")
    news.push((:loss, "takes {flights} further out of hours ({extra} min)"))
  }

  if brought > 0 {
    news.push((:gain, "brings {brought.with_noun("flight")} within hours"))
  }

  news
}

test "a price counts every flight whose hours get worse, whatever else gets better" (
  seed: u32,
  picks: u32,
) {
  day = odd_day(seed)
  moves = random_moves(day, picks, 8)
  for count, move in moves {
    scenario = Scenario { day, moves: moves[..count] }
    said = phrases(effects.of_move(scenario.play(), scenario.preview(move)))
    (before, after) = (Model.of(day, moves[..count]), Model.of(day, moves[..count + 1]))
    expect said.filter(it => it.1.contains("hours"))
      == news_of_hours(before.overruns(), after.overruns())
  }
}
