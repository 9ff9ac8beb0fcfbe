// Keeping the moves, as the controller sees it.
import test_tabs { BrowserTab, css, open_tab }
import ./rules/day { Connection, Day }
import ./rules/fixtures/builders { at, day_of, flight, repair }
import ./rules/fixtures/small_days { overtaken_day }
import ./rules/scenario { Scenario }
import ./sample
import ./steps {
  center_on, open_editor_on, open_file, open_on, save, stored, stored_text, totals, try_swap,
}

with test_tabs

const keep = "Keep these moves"

// The flights that the editor gives to an aircraft or a crew.
fn entered_for(tab: BrowserTab, worker: Str) -> Text {
  tab.click("Edit the day")
  tab.click("Flights 37")
  rows = tab.texts(css("tbody tr")).map(row => row.words().list().map(it => Text(it)))
  tab.click("Explore")
  rows.filter(row => row.has(worker)).map(row => row[0]).join(" ")
}

fn entered_hold(tab: BrowserTab, flights: Str) -> List<Text> {
  tab.click("Edit the day")
  tab.click("Connections 8")
  rows = tab.texts(css("tbody tr")).filter(it => it.starts_with(flights))
  tab.click("Explore")
  rows
}

fn with_lindqvist_kept() -> BrowserTab {
  tab = open_tab("/")
  try_swap(tab, :crew, 302, "Lindqvist")
  center_on(tab, 405)
  tab.click(keep)
  tab
}

test "a kept swap is part of the day, and a late flight is still late" {
  tab = with_lindqvist_kept()
  expect tab.is_visible("1 move was kept.") and not tab.is_visible("You're trying")
  expect totals(tab) == ["805", "11", "1", "0"] and tab.texts(css(".eyebrow b")) == ["Flight 405"]
  expect entered_for(tab, "Lindqvist") == "301 302 303"
  expect entered_for(tab, "Okafor") == "101 102 103"
  center_on(tab, 102)
  expect tab.texts(css(".board dd, .answer strong"))
    == ["09:55", "11:40", "13:30", "105 minutes late"]
}

test "keeping is one step of Undo, and an edit that outlasts a reload" {
  tab = with_lindqvist_kept()
  tab.click("Undo")
  expect stored(tab) == Scenario { day: sample.day(), moves: [:swap_crew(302, "Lindqvist")] }
  expect tab.texts(css(".moves p")) == ["Swap crew Lindqvist onto flight 302"]
  expect totals(tab).first() == "805 was 1,290" and entered_for(tab, "Okafor") == "101 302 303"

  tab.click("Redo")
  expect totals(tab) == ["805", "11", "1", "0"]
  tab.reload()
  expect totals(tab) == ["805", "11", "1", "0"] and entered_for(tab, "Okafor") == "101 102 103"
  tab.click("Edit the day")
  tab.click("Sample day")
  expect tab.is_visible("Replace this day?")
}

test "later moves are priced against the kept day" {
  tab = with_lindqvist_kept()
  tab.click("9 from 101 to 302")
  price = "Adds 445 min, misses 1 connection (6 passengers), rescues 1 connection (9 passengers), "
    + "puts 1 flight out of hours"
  expect tab.texts(css(".waiting-for .tradeoff")) == [price]
  tab.click("Hold 302 for passengers from 101")
  expect totals(tab).first() == "1,250 was 805" and tab.texts(css(".moves .tradeoff")) == [price]
  tab.click("Take all back")
  expect totals(tab) == ["805", "11", "1", "0"]
}

fn download_and_open(tab: BrowserTab) {
  tab.click("Edit the day")
  tab.click("Download")
  tab.click("Blank day")
  tab.click("Replace it")
  open_file(tab, tab.downloads()[0].body)
  tab.click("Explore")
}

test "a download has the moves that were kept, and none that's only being tried" {
  tab = open_tab("/")
  tab.click("Try: Swap N75LK onto flight 405")
  tab.click("6 from 303 to 702")
  tab.click("Hold 702 for passengers from 303")
  tab.click(keep)
  expect tab.is_visible("2 moves were kept.")
  try_swap(tab, :crew, 302, "Lindqvist")
  download_and_open(tab)
  expect totals(tab) == ["1,185", "17", "1", "0"] and tab.count(css(".moves")) == 0
  expect entered_for(tab, "N75LK") == "405 406 501 502 503"
  expect entered_for(tab, "N74LK") == "401 402 403 404 504"
  expect entered_hold(tab, "303 702") == ["303 702 ORD 6 35 Held"]
}

test "a move that's struck out is dropped, and Undo brings it back" {
  tab = open_tab("/")
  try_swap(tab, :crew, 703, "Ito")
  tab.click("Release 703 from waiting for 405")
  before = stored_text(tab)
  tab.click(keep)
  expect tab.is_visible("1 move was kept, and 1 move was dropped.")
  expect totals(tab) == ["1,235", "18", "2", "0"] and entered_for(tab, "Amari") == "701 702 703"
  expect entered_hold(tab, "405 703") == ["405 703 BOS 14 30 Not held"]
  tab.click("By crew")
  expect tab.texts(css(".spare")) == ["Reserve in Boston"] and entered_for(tab, "Ito") == ""

  tab.click("Undo")
  expect stored_text(tab) == before
  expect tab.texts(css(".lapsed p")) == ["Swap crew Ito onto flight 703"]
}

test "if the kept moves cancel out, the sample is still replaced without a question" {
  tab = open_tab("/")
  try_swap(tab, :aircraft, 204, "N78LK")
  try_swap(tab, :aircraft, 204, "N72LK")
  expect tab.texts(css(".moves .tradeoff"))
    == ["Saves 5 min, misses no more connections", "Adds 5 min, misses no more connections"]
  tab.click(keep)
  expect tab.is_visible("2 moves were kept.") and totals(tab) == ["1,290", "19", "1", "1"]
  tab.click("Edit the day")
  tab.click("Blank day")
  expect tab.count(css("dialog[open]")) == 0 and tab.is_visible("Flights 0")
}

const fog_slider = "When Fog in San Francisco ends"

test "a slide can't strike out a swap that's been kept" {
  tab = open_tab("/")
  try_swap(tab, :crew, 703, "Ito")
  tab.click(keep)
  tab.type(fog_slider, "390")
  expect tab.has_text(css(".eyebrow"), "Crew Ito") and tab.texts(css(".leaves dd")) == ["20:00"]
  expect tab.has_text(css(".answer"), "5 minutes late because of Crew Ito's start at 20:00")
  expect totals(tab).first() == "235"
}

test "with no move standing, there's nothing to keep" {
  tab = open_tab("/")
  expect not tab.is_visible(keep)
  try_swap(tab, :crew, 703, "Ito")
  tab.type(fog_slider, "390")
  expect tab.count(css(".lapsed")) == 1 and totals(tab).first() == "230"
  expect not tab.is_visible(keep)
}

test "slides before and after keeping are steps of their own" {
  tab = open_tab("/")
  tab.click("Try: Swap N75LK onto flight 405")
  tab.type(fog_slider, "515")
  tab.click(keep)
  tab.type(fog_slider, "520")
  tab.click("Undo")
  expect tab.value(fog_slider) == "515" and tab.count(css(".moves")) == 0
  tab.click("Undo")
  expect tab.value(fog_slider) == "515" and tab.count(css(".moves li")) == 1
}

test "one tab keeps the moves that two have tried" {
  (first, second) = (open_tab("/"), open_tab("/"))
  first.click("Try: Swap N75LK onto flight 405")
  second.click("6 from 303 to 702")
  second.click("Hold 702 for passengers from 303")
  first.click(keep)
  expect first.is_visible("2 moves were kept.") and second.is_disabled("Undo")
  expect totals(second) == ["1,185", "17", "1", "0"] and second.count(css(".moves")) == 0
}

test "a swap that goes against the timetable's order is the same once it's kept and handed on" {
  tab = open_editor_on(Scenario { day: overtaken_day(), moves: [:swap(1, "N2")] })
  tab.click("Explore")
  expect totals(tab).first() == "240 was 420"
  tab.click(keep)
  download_and_open(tab)
  expect totals(tab) == ["240", "1", "0", "0"] and tab.count(css(".doubts")) == 0
}

// Tries a suggestion for flight 2, and keeps it.
fn with_kept_for_2(day: Day, move: Str) -> BrowserTab {
  tab = open_on(Scenario { day })
  center_on(tab, 2)
  tab.click("Try: {move}")
  tab.click(keep)
  tab
}

// Both flights are due out at 10:00, and crew B doesn't start until 14:00.
fn with_crew_a_kept() -> BrowserTab {
  var day =
    day_of([flight(1, "DEN-ORD", "10:00", "N1", "A"), flight(2, "ORD-DEN", "10:00", "N2", "B")])
  day.crews[1].start = at("14:00")
  with_kept_for_2(day, "Swap crew A onto flight 2")
}

fn leaves(tab: BrowserTab, number: Int) -> List<Text> {
  center_on(tab, number)
  tab.texts(css(".leaves dd"))
}

fn expect_1_still_goes_first_as_9(tab: BrowserTab) {
  tab.click("Edit the day")
  tab.click("Flights 2")
  tab.click("Edit flight 1")
  save(tab, [("Flight number", "9")])
  tab.click("Explore")
  expect leaves(tab, 9) == ["10:00"] and leaves(tab, 2) == ["11:30"]
  expect tab.count(css(".doubts")) == 0
}

test "renumbering a flight doesn't turn a kept crew swap around" {
  expect_1_still_goes_first_as_9(with_crew_a_kept())
}

test "renumbering doesn't turn a kept swap around once the day has been handed on in a file" {
  tab = with_crew_a_kept()
  download_and_open(tab)
  expect_1_still_goes_first_as_9(tab)
}

test "renumbering a flight doesn't turn a kept aircraft swap around" {
  day = day_of(
    [flight(1, "SFO-DEN", "10:00", "N2", "A"), flight(2, "DEN-ORD", "10:00", "N1", "B")],
    disruptions: [repair("N1", "07:00", "14:00")],
  )

  expect_1_still_goes_first_as_9(with_kept_for_2(day, "Swap N2 onto flight 2"))
}

test "a new time can turn a kept swap around, if neither flight has a kept turn" {
  var day =
    day_of([flight(1, "DEN-ORD", "09:55", "N1", "A"), flight(2, "ORD-DEN", "10:00", "N2", "B")])
  day.crews[1].start = at("14:00")
  tab = with_kept_for_2(day, "Swap crew A onto flight 2")
  expect leaves(tab, 1) == ["09:55"] and leaves(tab, 2) == ["11:25"]
  expect (try stored(tab)).day.flights.all(it => it.kept_turn is none)

  tab.click("Edit the day")
  tab.click("Edit flight 1")
  save(tab, [("Due out at", "10:05")])
  tab.click("Explore")
  expect leaves(tab, 2) == ["10:00"] and leaves(tab, 1) == ["11:30"]
}

const release_2 = "Release 2 from waiting for 3"
const hold_3 = "Hold 3 for passengers from 1"

// N2 is kept to fly 2 and then 1, so 3 can only be held for 1 while 2 isn't held for 3.
fn with_2_released_and_3_held() -> BrowserTab {
  var day = day_of(
    [
      flight(1, "DEN-ORD", "08:00", "N1", "A"),
      flight(2, "SFO-DEN", "10:00", "N2", "B"),
      flight(3, "ORD-SFO", "09:00", "N3", "C"),
    ],
    disruptions: [repair("N1", "07:00", "14:00")],
  )

  day.connections = [
    Connection { inbound: 1, outbound: 3, passengers: 10, transfer: 30, is_held: false },
    Connection { inbound: 3, outbound: 2, passengers: 10, transfer: 30, is_held: true },
  ]

  tab = open_on(Scenario { day, moves: [:swap(1, "N2")] })
  tab.click(keep)
  center_on(tab, 3)
  tab.click(release_2)
  tab.click(hold_3)
  tab
}

test "a hold that would leave a flight waiting for itself isn't offered, even to undo a release" {
  tab = with_2_released_and_3_held()
  expect totals(tab) == ["450 was 270", "2", "1", "0"]
  expect tab.texts(css(".waiting-on .action"))
    == ["Flight 2 can't be held for 3, which has to wait for 2."]
  expect tab.count(css(".waiting-on .action button")) == 0
}

test "a release that's further down the list brings a hold back, and both are kept" {
  tab = with_2_released_and_3_held()
  tab.click("Take back: {release_2}")
  expect tab.texts(css(".lapsed p")) == [hold_3] and totals(tab).first() == "270"

  tab.click(release_2)
  expect tab.texts(css(".moves p")) == [hold_3, release_2] and tab.count(css(".lapsed")) == 0
  expect totals(tab) == ["450 was 270", "2", "1", "0"]
  expect tab.texts(css(".moves .tradeoff")) == [
    "Adds 240 min, rescues 1 connection (10 passengers)",
    "Saves 60 min, misses 1 connection (10 passengers)",
  ]

  tab.click(keep)
  expect tab.is_visible("2 moves were kept.")
  expect (try stored(tab)).day.connections.map(it => it.is_held) == [true, false]
}
