import test_tabs { BrowserTab, css, open_tab }
import ../rules/fixtures/generated { odd_day, random_moves }
import ../rules/scenario { Scenario }
import ../steps { board, open_sheet, save, store, stored_text }

with test_tabs

// The centered flight's times, the day's totals, and what each move does.
fn figures(tab: BrowserTab) -> List<Text> {
  board(tab) + tab.texts(css(".totals dd, .moves .tradeoff"))
}

// Each of `names` is a record's name and its new one.
fn rename(tab: BrowserTab, sheet: Str, noun: Str, field: Str, names: [(Text, Text)]) {
  tab.click("Edit the day")
  tab.click("{sheet} {names.size}")
  for (was, now) in names {
    tab.click("Edit {noun} {was}")
    save(tab, [(field, now)])
  }
}

test "new names for every flight, aircraft and crew change no figure, whatever the moves" {
  set_time_limit(300s)
  for seed in 1..=4 {
    day = odd_day(u32(seed))
    tab = open_tab("/", browser: "for day {seed}")
    scenario = Scenario { day, moves: random_moves(day, u32(seed), 8) }
    store(tab, scenario)
    before = figures(tab)

    // Flights that are due out together go by their numbers, so those stay in the same order.
    numbers = day.flights.map(it => ("{it.number}", "{it.number + 100}"))
    rename(tab, "Flights", "flight", "Flight number", numbers)
    expect figures(tab) == before
    rename(
      tab,
      "Aircraft",
      "aircraft",
      "Tail number",
      day.aircraft.map(it => (Text(it.tail), "N{it.tail}")),
    )
    expect figures(tab) == before
    rename(tab, "Crews", "crew", "Name", day.crews.map(it => (Text(it.name), "Mc{it.name}")))
    expect figures(tab) == before
    tab.close()
  }
}

test "no form saves over a record that another tab has changed or removed" {
  set_time_limit(300s)
  for (sheet, record, field, entry) in [
    ("Flights 37", "flight 105", "Flight number", "115"),
    ("Aircraft 9", "aircraft N79LK", "Seats", "99"),
    ("Crews 15", "crew Okafor", "Minutes needed between flights", "50"),
    ("Connections 8", "the connection from 101 to 302", "Passengers", "2"),
    ("Disruptions 2", "“Oil leak in Dallas”", "Until", "14:00"),
  ] {
    (first, second) = (open_sheet(sheet), open_sheet(sheet))
    first.click("Edit {record}")
    second.click("Edit {record}")
    save(second, [(field, entry)])
    expect_refused(first)
    second.click("Blank day")
    second.click("Replace it")
    expect_refused(first)
    second.click("Sample day")
    first.close()
    second.close()
  }
}

fn expect_refused(tab: BrowserTab) {
  before = stored_text(tab)
  save(tab, [])
  expect stored_text(tab) == before
  expect tab.has_text(css("dialog [role=alert]"), "This has changed in another tab.")
}
