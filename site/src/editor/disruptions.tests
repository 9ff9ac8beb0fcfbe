import test_tabs { BrowserTab, css, open_tab, role }
import ./steps { board, open_sheet, save }

with test_tabs

test "a new disruption that ends on the very minute ties with the fog" {
  tab = open_sheet("Disruptions 2")
  tab.click("Add a disruption")
  save(tab, [("What happened", "Storm in New York"), ("Until", "1905")])
  expect tab.is_visible("Choose at least one flight for it to hold.")

  tab.type("Flights that it holds", "JFK–B")
  tab.click(role(:option, "405 JFK–BOS 18:00"))
  save(tab, [])
  expect board(tab) == ["18:00", "19:05", "20:20"]
  expect tab.texts(css(".answer mark")) == ["Fog in San Francisco", "Storm in New York"]
  expect tab.texts(css(".waiting-for .standing")).count(it => it == "Tied cause") == 2
}

test "an edited disruption keeps its flights" {
  tab = open_sheet("Disruptions 2")
  tab.click("Edit “Fog in San Francisco”")
  save(tab, [("Until", "9:00")])
  expect tab.texts(css("tbody td"))[..4] == ["Fog in San Francisco", "Fog", "101 and 201", "09:00"]
  expect board(tab) == ["18:00", "19:35", "20:50"]
}

test "a flight's number chooses that flight, though an earlier one's number begins with it" {
  tab = open_sheet("Flights 37")
  tab.click("Edit flight 105")
  save(tab, [("Flight number", "10")])
  tab.click("Disruptions 2")
  tab.click("Add a disruption")
  tab.type("Flights that it holds", "10")
  tab.press("enter")
  save(tab, [("What happened", "Storm in Miami"), ("Until", "21:00")])
  expect tab.texts(css("tbody td:nth-child(3)")) == ["101 and 201", "N78LK from 10:35", "10"]
}

test "a storm can end after midnight, and still does after a reload and in a file" {
  tab = open_sheet("Disruptions 2")
  tab.click("Add a disruption")
  expect tab.is_visible("After midnight, write 00:30+1, up to 23:59+1.")
  tab.type("Flights that it holds", "406")
  tab.press("enter")
  save(tab, [("What happened", "Storm"), ("Until", "00:00+2")])
  expect tab.has_text(css("dialog [role=alert]"), "or 00:30+1 after midnight.")
  save(tab, [("Until", "00:30")])
  tab.click("Explore")
  expect tab.texts(css(".reach")).last() == "Delays nothing."

  tab.click("Edit the day")
  tab.click("Edit “Storm”")
  save(tab, [("Until", "00:30+1")])
  expect_overnight_storm(tab)
  tab.reload()
  expect_overnight_storm(tab)

  tab.click("Edit the day")
  tab.click("Download")
  other = open_tab("/", browser: "another")
  other.click("Edit the day")
  other.add_file("day.json", "application/json", tab.downloads()[0].body)
  other.type(css("input[type=file]"), "day.json")
  expect_overnight_storm(other)
}

fn expect_overnight_storm(tab: BrowserTab) {
  tab.click("Explore")
  tab.click("Follow Storm")
  expect tab.texts(css(".board dd, .answer strong"))
    == ["20:00", "00:30+1", "02:05+1", "270 minutes late"]
}
