import test_tabs { BrowserTab, css, open_tab, role }
import ../rules/fixtures/builders { repair }
import ../rules/fixtures/small_days { small_day }
import ../rules/scenario { Scenario }
import ../steps { board, open_editor_on, open_file, open_sheet, save, totals }

with test_tabs

test "a new disruption that ends on the very minute ties with the fog" {
  tab = open_sheet("Disruptions 2")
  tab.click("Add a disruption")
  save(tab, [("What happened", "Storm in New York"), ("Until", "1905")])
  expect tab.is_visible("Choose at least one flight for it to hold.")

  tab.type("Flights that it holds", "JFK–B")
  tab.click(role(:option, "405 JFK–BOS 18:00"))
  save(tab, [])
  expect board(tab) == ["18:00", "19:05", "20:20"]
  expect tab.texts(css(".answer mark")) == ["Fog in San Francisco", "Storm in New York"]
  expect tab.texts(css(".waiting-for .standing")).count(it => it == "Tied cause") == 2
}

test "an edited disruption keeps its flights" {
  tab = open_sheet("Disruptions 2")
  tab.click("Edit “Fog in San Francisco”")
  save(tab, [("Until", "9:00")])
  expect tab.texts(css("tbody td"))[..4] == ["Fog in San Francisco", "Fog", "101 and 201", "09:00"]
  expect board(tab) == ["18:00", "19:35", "20:50"]
}

test "a flight's number chooses that flight, though an earlier one's number begins with it" {
  tab = open_sheet("Flights 37")
  tab.click("Edit flight 105")
  save(tab, [("Flight number", "10")])
  tab.click("Disruptions 2")
  tab.click("Add a disruption")
  tab.type("Flights that it holds", "10")
  tab.press("enter")
  save(tab, [("What happened", "Storm in Miami"), ("Until", "21:00")])
  expect tab.texts(css("tbody td:nth-child(3)")) == ["101 and 201", "N78LK from 10:35", "10"]
}

test "a storm can end after midnight, and still does after a reload and in a file" {
  tab = open_sheet("Disruptions 2")
  tab.click("Add a disruption")
  expect tab.is_visible("After midnight, write 00:30+1, up to 23:59+1.")
  tab.type("Flights that it holds", "406")
  tab.press("enter")
  save(tab, [("What happened", "Storm"), ("Until", "00:00+2")])
  expect tab.has_text(css("dialog [role=alert]"), "or 00:30+1 after midnight.")
  save(tab, [("Until", "00:30")])
  tab.click("Explore")
  expect tab.texts(css(".reach")).last() == "Delays nothing."

  tab.click("Edit the day")
  tab.click("Edit “Storm”")
  save(tab, [("Until", "00:30+1")])
  expect_overnight_storm(tab)
  tab.reload()
  expect_overnight_storm(tab)

  tab.click("Edit the day")
  tab.click("Download")
  other = open_tab("/", browser: "another")
  other.click("Edit the day")
  open_file(other, tab.downloads()[0].body)
  expect_overnight_storm(other)
}

fn expect_overnight_storm(tab: BrowserTab) {
  tab.click("Explore")
  tab.click("Follow Storm")
  expect tab.texts(css(".board dd, .answer strong"))
    == ["20:00", "00:30+1", "02:05+1", "270 minutes late"]
}

test "a leak that's entered for an aircraft stays with it through a swap" {
  tab = open_editor_on(Scenario { day: small_day([]) })
  tab.click("Disruptions 0")
  tab.click("Add a disruption")
  save(tab, [
    ("What happened", "Oil leak"), ("It holds", "One aircraft"), ("Aircraft that it holds", "N1"),
    ("From", "07:00"), ("Until", "07:00"),
  ])
  expect tab.texts(css("dialog [role=alert]")) == ["“Oil leak” has to end after it starts."]
  save(tab, [("Until", "13:00")])
  tab.click("Explore")
  tab.click("Follow Oil leak")
  expect totals(tab).first() == "570"
  expect tab.texts(css(".offer b, .offer .gain"))
    == ["Swap N3 onto flight 1", "Saves 570 min", "Swap N2 onto flight 1", "Saves 390 min"]

  tab.click("Try: Swap N2 onto flight 1")
  expect tab.texts(css(".bar b")).sorted() == ["1", "2 +180", "3"]
  tab.click("Follow Oil leak")
  expect tab.texts(css(".answer"))
    == ["180 minutes late because of Oil leak, at its own gate. The delay stops here."]
}

test "a leak follows a new tail, and keeps even a spare in the day" {
  leaks = [repair("N1", "07:00", "13:00"), repair("N3", "07:00", "09:00", name: "Tire")]
  tab = open_editor_on(Scenario { day: small_day(leaks) })
  tab.click("Aircraft 3")
  tab.click("Remove aircraft N3")
  expect tab.is_visible("Can't remove aircraft N3. “Tire” holds aircraft N3, so the day needs it.")
  tab.click("Edit aircraft N1")
  save(tab, [("Tail number", "N9")])
  tab.click("Disruptions 2")
  expect tab.texts(css("tbody td:nth-child(3)")) == ["N9 from 07:00", "N3 from 07:00"]
}

test "a disruption can change from holding flights to holding an aircraft, and back" {
  tab = open_sheet("Disruptions 2")
  tab.click("Edit “Fog in San Francisco”")
  save(tab, [("It holds", "One aircraft"), ("Aircraft that it holds", "N71LK"), ("From", "0600")])
  tab.click("Edit “Oil leak in Dallas”")
  expect (tab.value("Aircraft that it holds"), tab.value("From")) == ("N78LK", "10:35")
  tab.type("It holds", "Named flights")
  tab.type("Flights that it holds", "803")
  tab.press("enter")
  save(tab, [])
  expect tab.texts(css("tbody td:nth-child(3)")) == ["N71LK from 06:00", "803"]
}
