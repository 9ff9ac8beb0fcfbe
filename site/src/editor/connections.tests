import test_tabs { css }
import ./steps { board, open_sheet, save }

with test_tabs

test "passengers are only offered later flights from where they land" {
  tab = open_sheet("Connections 8")
  tab.click("Add a connection")
  tab.type("They arrive on", "503 ATL–JFK 15:00")
  tab.focus("Passengers")
  expect tab.texts(css("dialog label:nth-child(2) option"))
    == ["Choose…", "405 JFK–BOS 18:00", "604 JFK–DCA 18:45", "504 JFK–MIA 18:55"]

  // Flight 503 lands at 17:15.
  save(tab, [
    ("They leave on", "405 JFK–BOS 18:00"),
    ("Passengers", "3"),
    ("Minutes needed to connect", "115"),
  ])
  expect board(tab) == ["18:00", "19:10", "20:25"]
}

test "a hold that's edited away no longer carries the delay" {
  tab = open_sheet("Connections 8")
  tab.click("Edit the connection from 303 to 404")
  tab.click("Hold the flight for them")
  save(tab, [])
  expect tab.is_visible("Connections 8") and board(tab) == ["18:00", "18:00", "19:15"]
}

test "a release lapses when its connection is removed" {
  tab = open_sheet("Connections 8")
  tab.click("Explore")
  tab.click("Try: Release 404 from waiting for 303")
  tab.click("Edit the day")
  tab.click("Remove the connection from 303 to 404")
  tab.click("Explore")
  expect tab.texts(css(".lapsed small"))
    == ["No longer possible. Something that it needs has left the day."]
}
