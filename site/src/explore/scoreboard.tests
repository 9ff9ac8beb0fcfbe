import test_tabs { css, open_tab }
import ../rules/fixtures/builders { at }
import ../rules/fixtures/generated { odd_day, random_moves }
import ../rules/fixtures/small_days { hub_day, turned_day }
import ../rules/model { Model }
import ../rules/scenario { Scenario }
import ../steps { open_on, save, store, totals, try_swap }

with test_tabs

const release = "Release 703 from waiting for 405"

test "a release shows its price before it's tried, and the totals agree afterward" {
  tab = open_tab("/")
  expect totals(tab) == ["1,290", "19", "1", "1"]
  expect tab.texts(css(".overruns button")) == ["703 by 10 min"]
  price = "Saves 55 min, misses 1 connection (14 passengers), brings 1 flight within hours"
  expect tab.texts(css(".waiting-on .tradeoff")) == [price]

  tab.click(css(".waiting-on button", text: "Release"))
  expect totals(tab) == ["1,235 was 1,290", "18 was 19", "2 was 1", "0 was 1"]
  expect tab.texts(css(".moves p")) == [release]
  expect tab.texts(css(".moves .tradeoff")) == [price]
  expect tab.texts(css("div.missed > *"))
    == ["20 passengers left behind:", "6 from 303 to 702", "14 from 405 to 703"]
  expect tab.texts(css(".waiting-on .standing")).last() == "Missed by 55 min"
}

test "holding a released flight again leaves nothing being tried" {
  tab = open_tab("/")
  tab.click(css(".waiting-on button", text: "Release"))
  tab.click("Hold 703 for passengers from 405")
  expect tab.count(css(".moves")) == 0 and totals(tab) == ["1,290", "19", "1", "1"]
}

test "passengers who are left behind can be waited for" {
  tab = open_tab("/")
  tab.click("6 from 303 to 702")
  tab.click("Hold 702 for passengers from 303")
  expect tab.texts(css(".moves .tradeoff")) == ["Adds 70 min, rescues 1 connection (6 passengers)"]
  expect tab.texts(css(".board dd")) == ["15:00", "16:10", "18:25"]
}

test "a move can be taken back, undone and redone, and outlasts a reload" {
  tab = open_tab("/")
  expect tab.is_disabled("Undo")
  tab.click(css(".waiting-on button", text: "Release"))
  tab.click("Take back: {release}")
  expect tab.count(css(".moves li")) == 0
  tab.click("Undo")
  tab.click("Undo")
  expect tab.count(css(".moves li")) == 0
  tab.click("Redo")
  tab.reload()
  expect tab.texts(css(".moves p")) == [release]
}

test "two tabs build on each other's moves, and neither can undo the other's" {
  (first, second) = (open_tab("/"), open_tab("/"))
  first.click(css(".waiting-on button", text: "Release"))
  second.click("6 from 303 to 702")
  second.click("Hold 702 for passengers from 303")
  expect first.texts(css(".moves p")) == [release, "Hold 702 for passengers from 303"]
  expect first.is_disabled("Undo")
}

test "a release warns that it rules out a swap, and the moves still add up" {
  // Aircraft C only meets A because flight 4 is held. Without the hold, it's gone by 07:55.
  var day = hub_day()
  day.flights[3].scheduled = at("07:55")
  tab = open_on(Scenario { day, moves: [:swap(2, "C")] })
  expect totals(tab).first() == "125 was 200"
  expect tab.has_text(css(".waiting-on .tradeoff"), "Adds 45 min")
  expect tab.has_text(css(".waiting-on .tradeoff"), "rules out a swap that you're trying")

  tab.click("Release 4 from waiting for 1")
  expect tab.texts(css(".lapsed p")) == ["Swap C onto flight 2"]
  expect totals(tab).first() == "170 was 200"
  expect tab.has_text(css(".moves .tradeoff"), "Saves 30 min")
}

test "a swap that a later hold brings back is credited with its own saving" {
  var day = hub_day()
  (day.flights[3].scheduled, day.connections[0].is_held) = (at("07:55"), false)
  tab = open_on(Scenario { day, moves: [:swap(2, "C")] })
  expect tab.texts(css(".lapsed p")) == ["Swap C onto flight 2"]

  tab.click("Hold 4 for passengers from 1")
  expect totals(tab).first() == "125 was 170"
  expect tab.texts(css(".moves .tradeoff")) == [
    "Saves 75 min, misses no more connections",
    "Adds 30 min, rescues 1 connection (12 passengers)",
  ]
}

test "a hold that would leave a flight waiting for itself isn't offered, and is struck out" {
  reason = "Flight 3 can't be held for 1, which has to wait for 3."
  tab = open_on(Scenario { day: turned_day() })
  tab.click("12 from 1 to 3")
  expect tab.texts(css(".waiting-for .action")) == [reason]
  expect tab.count(css(".action button")) == 0

  tried = Scenario { day: turned_day(), moves: [:hold(1, 3, true)] }
  store(tab, tried)
  expect tab.texts(css(".lapsed small")) == ["No longer possible. {reason}"]
  expect totals(tab) == ["240", "1", "1", "0"]
}

test "a swap is struck out once the editor has given its flight to the same aircraft or crew" {
  tab = open_tab("/")
  try_swap(tab, :aircraft, 804, "N79LK")
  try_swap(tab, :crew, 703, "Ito")
  tab.click("Edit the day")
  tab.click("Edit flight 804")
  save(tab, [("Aircraft", "N79LK")])
  tab.click("Edit flight 703")
  save(tab, [("Crew", "Ito")])
  tab.click("Explore")
  expect tab.texts(css(".lapsed :is(p, small)")) == [
    "Swap N79LK onto flight 804",
    "No longer possible. That aircraft already has the flight.",
    "Swap crew Ito onto flight 703",
    "No longer possible. That crew already has the flight.",
  ]
}

test "each move is taken back by its own button" {
  tab = open_tab("/")
  tab.click(release)
  tab.click("Try: Swap N75LK onto flight 405")
  tab.click("Take back: Swap N75LK onto flight 405")
  expect tab.texts(css(".moves p")) == [release]
  tab.click("Take all back")
  expect tab.count(css(".moves")) == 0
}

// What the scoreboard says of a day: its minutes of delay, late flights, missed connections and
// flights out of hours.
fn figures(model: Model) -> List<Text> {
  leaves = model.departures()
  late = model.day.flights.count(it => leaves[it.number] > it.scheduled)
  [model.total_delay().with_commas(), "{late}", "{model.missed().size}", "{model.overruns().size}"]
}

test "the totals and the moves that are struck out match the slow model's, on awkward days" {
  set_time_limit(120s)
  tab = open_tab("/")
  for seed in 1..=12 {
    day = odd_day(u32(seed))
    moves = random_moves(day, u32(seed), 8)
    store(tab, Scenario { day, moves })
    model = Model.of(day, moves)
    (before, now) = (figures(Model.of(day, [])), figures(model))
    expect totals(tab) == List.filled_by(4, it => if now[it] == before[it] {
      now[it]
    } else {
      "{now[it]} was {before[it]}"
    })

    // Every flight that's out of hours has a link, and is marked on the timeline.
    overruns = model.overruns()
    expect tab.texts(css(".overruns button")).sorted()
      == overruns.map((number, minutes) => "{number} by {minutes} min").sorted()
    expect tab.count(css(".over")) == overruns.size
    for number, minutes in overruns {
      expect tab.texts(css(".bar[data-flight='{number}'] + .over")) == ["{minutes} min over"]
    }

    for index in 0..moves.size {
      expect (tab.count(css(".moves li.lapsed:nth-child({index + 1})")) == 1)
        == model.struck_out.has(index)
    }
  }
}
