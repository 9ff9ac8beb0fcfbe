import test_tabs { BrowserTab, css, open_tab }
import ../rules/fixtures/small_days { hub_day, small_day }
import ../rules/scenario { Scenario }
import ../steps {
  board, center_on, open_editor_on, open_file, open_sheet, save, store, store_text, stored, totals,
}

with test_tabs

// The sample as the page wrote it when disruptions could only hold flights. Don't update it.
const older_day: Str = embed "older_day.json"

// The sample as the page wrote it before crews had hours. Don't update this one either.
const day_before_hours: Str = embed "day_before_hours.json"

// Nor this, which is from before moves could be kept.
const day_before_keeping: Str = embed "day_before_keeping.json"

test "a day can be entered from nothing, with airports of one's own" {
  tab = open_sheet("Flights 37")
  tab.click("Blank day")
  tab.click("Explore")
  tab.click("Enter the day")
  tab.click("Add an aircraft")
  save(tab, [("Tail number", "G-PUFF"), ("Starts the day at", "lsi")])
  tab.click("Flights 0")
  expect tab.is_disabled("Add a flight")
  tab.click("Crews 0")
  tab.click("Add a crew")
  save(tab, [("Name", "Ross")])

  tab.click("Flights 0")
  for (number, to, time) in [("1", "ABZ", "0700"), ("2", "LSI", "0830")] {
    tab.click("Add a flight")
    tab.type("Aircraft", "G-PUFF")
    save(tab, [
      ("Flight number", number), ("Passengers", "30"), ("Crew", "Ross"), ("To", to),
      ("Due out at", time), ("Minutes gate to gate", "60"),
    ])
  }

  expect board(tab) == ["08:30", "08:40", "09:40"]
  expect tab.texts(css(".answer")) == [
    "10 minutes late because of Tight turnaround before 2 in ABZ, at its own gate. The delay stops here.",
  ]
  expect tab.texts(css(".pin text")) == ["ABZ", "LSI"] and tab.count(css(".doubts")) == 0
}

test "starting over drops the moves, and Undo brings them back" {
  tab = open_sheet("Flights 37")
  tab.click("Explore")
  tab.click("Try: Swap N75LK onto flight 405")
  tab.click("Edit the day")
  tab.click("Sample day")
  expect board(tab)[1] == "19:05"
  tab.click("Undo")
  expect board(tab)[1] == "18:00"
}

test "Sample day asks before it replaces an entered day" {
  tab = open_editor_on(Scenario { day: small_day([]), moves: [:swap(1, "N3")] })
  tab.click("Sample day")
  expect tab.is_visible("Replace this day?")
  tab.click("Cancel")
  tab.reload()
  expect tab.count(css(".bar")) == 3 and tab.texts(css(".moves p")) == ["Swap N3 onto flight 1"]

  tab.click("Edit the day")
  tab.click("Sample day")
  tab.click("Replace it")
  expect tab.is_visible("Flights 37")
  tab.click("Undo")
  expect tab.is_visible("Flights 3")
}

type Way = blank | sample | file

// Returns the day that's asked for.
fn start_over(tab: BrowserTab, way: Way) -> Day {
  match way {
    :blank => {
      tab.click("Blank day")
      Day.empty()
    }
    :sample => {
      tab.click("Sample day")
      sample.day()
    }
    :file => {
      open_file(tab, json.encode(hub_day()).bytes)
      hub_day()
    }
  }
}

test "nothing that was entered is saved over, in any way, until it's been offered and given up" {
  set_time_limit(120s)
  var barely_edited = sample.day()
  barely_edited.disruptions[0].until += 5
  for day in [small_day([]), Day { ..Day.empty(), crews: hub_day().crews }, barely_edited] {
    for way in Way.all {
      before = Scenario { day, moves: [:swap(1, "N3")] }
      tab = open_editor_on(before)
      _ = start_over(tab, way)
      expect stored(tab) == before
      tab.press("escape")
      wanted = start_over(tab, way)
      tab.click("Download it first")
      expect json.decode<Day>(tab.downloads().last()?.body else []) == day and stored(tab) == before
      tab.click("Replace it")
      expect stored(tab) == Scenario { day: wanted }
      tab.close()
    }
  }
}

test "an empty day and the unedited sample are replaced without a question" {
  set_time_limit(120s)
  for day in [Day.empty(), sample.day()] {
    for way in Way.all {
      tab = open_editor_on(Scenario { day })
      wanted = start_over(tab, way)
      expect stored(tab) == Scenario { day: wanted } and tab.count(css("dialog[open]")) == 0
      tab.close()
    }
  }
}

test "a day that's downloaded opens again" {
  tab = open_sheet("Flights 37")
  tab.click("Remove flight 105")
  tab.click("Download")
  tab.click("Blank day")
  tab.click("Replace it")
  open_file(tab, tab.downloads()[0].body)
  expect tab.is_visible("Flights 36") and board(tab) == ["18:00", "19:05", "20:20"]
}

test "an older file opens with the figures that it had" {
  tab = open_sheet("Disruptions 2")
  tab.click("Blank day")
  open_file(tab, older_day.bytes)
  tab.click("Disruptions 2")
  expect tab.texts(css("tbody td:nth-child(3)")) == ["101 and 201", "803"]
  tab.click("Explore")
  expect totals(tab) == ["1,290", "19", "1", "0"]
}

test "an older saved day and its moves open with the figures that they had" {
  tab = open_tab("/")
  moves = `[{"hold":[405,703,false]},{"swap":[405,"N75LK"]}]`
  store_text(tab, `{"day":` + older_day + `,"moves":` + moves + "}")
  tab.reload()
  expect tab.texts(css(".reach, .totals dd, .moves .tradeoff")) == [
    "1,115 was 1,290",
    "16 was 19",
    "2 was 1",
    "0",
    "Delays 13 flights at 9 airports. Without it, the day saves 885 min.",
    "Delays 4 flights at 3 airports. Without it, the day saves 200 min.",
    "Saves 55 min, misses 1 connection (14 passengers)",
    "Saves 120 min, misses 1 connection (4 passengers), rescues 1 connection (14 passengers)",
  ]
}

test "a file from before crews had hours opens with the figures that it had" {
  tab = open_sheet("Flights 37")
  tab.click("Blank day")
  open_file(tab, day_before_hours.bytes)
  tab.click("Explore")
  expect totals(tab) == ["1,290", "19", "1", "0"]

  // There Reyes is in Denver from midnight, but in today's sample only from 15:25.
  center_on(tab, 302, from: :trail)
  tab.click("Swap crew…")
  tab.click("Swap with Reyes")
  expect tab.has_text(css(".moves .tradeoff"), "Saves 485 min")
  store(tab, Scenario { day: sample.day() })
  tab.click("Swap crew…")
  expect tab.texts(css(".refused li")).has("Reyes Doesn't start until 15:25.")
}

test "a saved day from before crews had hours opens with its moves, and the figures that it had" {
  tab = open_tab("/")
  moves = `[{"swap":[405,"N75LK"]},{"hold":[303,702,true]},{"swap":[804,"N79LK"]}]`
  store_text(tab, `{"day":` + day_before_hours + `,"moves":` + moves + "}")
  tab.reload()
  expect tab.texts(css(".bar.late b")).sorted().join(", ")
    == "101 +120, 102 +105, 103 +80, 104 +45, 201 +90, 202 +75, 203 +60, 204 +30, 302 +95, "
      + "303 +85, 304 +45, 404 +75, 504 +10, 702 +70, 803 +90"
  expect totals(tab) == ["1,075 was 1,290", "15 was 19", "2 was 1", "0"]
  expect tab.texts(css(".moves .tradeoff")) == [
    "Saves 175 min, misses 1 connection (4 passengers)",
    "Adds 70 min, rescues 1 connection (6 passengers)",
    "Saves 110 min, misses 1 connection (7 passengers)",
  ]
}

test "a file and a saved day from before moves could be kept have the figures that they had" {
  tab = open_sheet("Flights 37")
  tab.click("Blank day")
  open_file(tab, day_before_keeping.bytes)
  expect stored(tab) == Scenario { day: sample.day() }

  moves = `[{"swap_crew":[302,"Lindqvist"]},{"swap":[804,"N79LK"]},{"swap_crew":[703,"Ito"]},`
    + `{"hold":[405,703,false]}]`
  store_text(tab, `{"day":` + day_before_keeping + `,"moves":` + moves + "}")
  tab.reload()
  expect tab.texts(css(".bar.late b")).sorted().join(", ")
    == "101 +120, 102 +105, 103 +80, 104 +45, 201 +90, 202 +75, 203 +60, 204 +30, 803 +90"
  expect totals(tab) == ["695 was 1,290", "9 was 19", "2 was 1", "0 was 1"]
  expect tab.count(css(".moves li")) == 4
  expect tab.texts(css(".lapsed p")) == ["Swap crew Ito onto flight 703"]
}

test "a flight can be edited though the file's names have spaces round them" {
  var day = sample.day()
  for edit it in day.aircraft { it.tail = " {it.tail}" }
  for edit it in day.crews { it.name = "{it.name} " }
  for edit it in day.flights { (it.aircraft, it.crew) = (" {it.aircraft}", "{it.crew} ") }
  tab = open_sheet("Flights 37")
  open_file(tab, json.encode(day).bytes)
  tab.click("Edit flight 405")
  save(tab, [("Due out at", "18:30")])
  expect tab.texts(css("dialog [role=alert]")) == []
  expect board(tab) == ["18:30", "19:05", "20:20"]
}

test "a field in a file that isn't known is ignored" {
  tab = open_sheet("Flights 37")
  tab.click("Download")
  text = tab.downloads()[0].text()
  amari = try text.find_bytes(`"name": "Amari"`)
  (up_to_end, rest) = text[amari..].cut_text(`"end"`)
  open_file(tab, concat([text[..amari], up_to_end, `"ends"`, try rest]))
  tab.click("Explore")
  expect totals(tab) == ["1,290", "19", "1", "0"]
}

test "a file that isn't a sound day changes nothing" {
  tab = open_sheet("Flights 37")
  crewless = json.encode(Day { ..sample.day(), crews: [] })
  for (text, reason) in [
    ("hello", "It isn't a day of flights"),
    (crewless[..], "Flight 101 needs crew Okafor."),
  ] {
    open_file(tab, text.bytes)
    expect tab.has_text(css(".toasts"), reason) and tab.is_disabled("Undo")
  }
}

test "a saved day that has a fault gives way to the sample" {
  tab = open_sheet("Flights 37")
  store_text(tab, `{"day":` + json.encode(Day { ..sample.day(), crews: [] }) + "}")
  tab.reload()
  expect tab.texts(css(".board dd")) == ["18:00", "19:05", "20:20"]
}
