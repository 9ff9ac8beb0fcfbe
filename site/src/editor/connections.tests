import test_tabs { css }
import ../rules/fixtures/small_days { turned_day }
import ../rules/scenario { Scenario }
import ../steps { board, open_editor_on, open_sheet, save }

with test_tabs

test "passengers are only offered later flights from where they land" {
  tab = open_sheet("Connections 8")
  tab.click("Add a connection")
  tab.type("They arrive on", "503 ATL–JFK 15:00")
  tab.focus("Passengers")
  expect tab.texts(css("dialog label:nth-child(2) option"))
    == ["Choose…", "405 JFK–BOS 18:00", "604 JFK–DCA 18:45", "504 JFK–MIA 18:55"]

  // Flight 503 lands at 17:15.
  save(tab, [
    ("They leave on", "405 JFK–BOS 18:00"),
    ("Passengers", "3"),
    ("Minutes needed to connect", "115"),
  ])
  expect board(tab) == ["18:00", "19:10", "20:25"]
}

test "a hold that's edited away no longer carries the delay" {
  tab = open_sheet("Connections 8")
  tab.click("Edit the connection from 303 to 404")
  tab.click("Hold the flight for them")
  save(tab, [])
  expect tab.is_visible("Connections 8") and board(tab) == ["18:00", "18:00", "19:15"]
}

test "a release lapses when its connection is removed" {
  tab = open_sheet("Connections 8")
  tab.click("Explore")
  tab.click("Try: Release 404 from waiting for 303")
  tab.click("Edit the day")
  tab.click("Remove the connection from 303 to 404")
  tab.click("Explore")
  expect tab.texts(css(".lapsed small"))
    == ["No longer possible. Something that it needs has left the day."]
}

test "an unlikely connection gets a warning, and still counts" {
  tab = open_sheet("Connections 8")
  expect tab.count(css(".doubts")) == 0
  tab.click("Edit the connection from 101 to 302")
  save(tab, [("Passengers", "142")])
  expect tab.texts(css(".doubts li"))
    == ["The connection from 101 to 302 has 142 passengers, but 302 has only 141."]
  tab.click("Edit the connection from 101 to 302")
  save(tab, [("Passengers", "141")])
  expect tab.count(css(".doubts")) == 0

  tab.click("Add a connection")
  tab.type("They arrive on", "702 ORD–BOS 15:00")
  tab.click("Hold the flight for them")
  save(tab, [("They leave on", "603 BOS–JFK 15:30"), ("Passengers", "5")])
  expect tab.texts(css(".doubts li"))
    == ["The connection from 702 to 603 is due out at 15:30, before 702 is due in at 17:15."]
  tab.click("Explore")
  expect tab.texts(css("div.missed button")) == ["6 from 303 to 702", "5 from 702 to 603"]
}

test "a connection can't be held if that would leave a flight waiting for itself" {
  tab = open_editor_on(Scenario { day: turned_day() })
  tab.click("Connections 1")
  tab.click("Edit the connection from 1 to 3")
  tab.click("Hold the flight for them")
  tab.click("Save")
  expect tab.has_text(css("dialog [role=alert]"), "Flight 1 could never leave")
  tab.click("Cancel")
  expect tab.is_disabled("Undo")
}
