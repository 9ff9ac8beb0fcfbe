import test_tabs { BrowserTab, css }
import ../rules/fixtures/small_days { hub_day }
import ../rules/scenario { Scenario }
import ../steps { board, open_editor_on, open_sheet, save }

with test_tabs

test "a crew that needs longer becomes the cause" {
  tab = open_sheet("Crews 15")
  tab.click("Edit crew Moreau")
  save(tab, [("Minutes needed between flights", "120")])
  expect board(tab) == ["18:00", "19:15", "20:30"]
  expect tab.texts(css(".answer mark")) == ["Tight crew change before 405 in New York"]
}

test "a crew needs a name of its own" {
  tab = open_sheet("Crews 15")
  tab.click("Add a crew")
  save(tab, [("Name", "  ")])
  expect tab.is_visible("A name can't be blank.")
  save(tab, [("Name", " Moreau ")])
  expect tab.is_visible("The day already has crew Moreau.")
}

fn last_row(tab: BrowserTab) -> List<Text> {
  [1, 2, 3, 4, 5].filter_map(column => tab.texts(css("tbody td:nth-child({column})")).last())
}

test "a crew's base, start and end can each be given, and left blank again" {
  tab = open_sheet("Crews 15")
  tab.click("Add a crew")
  save(tab, [("Name", "Ross"), ("Base", "boston"), ("Starts", "2000"), ("Ends", "23:59+1")])
  expect last_row(tab) == ["Ross", "BOS", "20:00", "23:59+1", "35"]
  tab.click("Edit crew Ross")
  expect ["Base", "Starts", "Ends"].map(it => tab.value(it)) == ["BOS", "20:00", "23:59+1"]
  save(tab, [("Base", ""), ("Starts", " ")])
  expect last_row(tab) == ["Ross", "", "", "23:59+1", "35"]
}

test "a crew that starts and ends at 09:00 is refused, and so is a time that isn't one" {
  tab = open_sheet("Crews 15")
  tab.click("Edit crew Moreau")
  save(tab, [("Starts", "09:00"), ("Ends", "09:00")])
  expect tab.is_visible("Crew Moreau has to end after it starts.")
  save(tab, [("Ends", "00:00+2")])
  expect tab.has_text(css("dialog [role=alert]"), "Give the time on a 24-hour clock")
}

test "crews are sorted by the minute that they end, and not by its text" {
  var day = hub_day()
  (day.crews[0].end, day.crews[1].end, day.crews[2].end) = (1500, 1320, 600)
  tab = open_editor_on(Scenario { day })
  tab.click("Crews 3")
  tab.click(css("th button", text: "Ends"))
  expect tab.texts(css("tbody td:nth-child(4)")) == ["10:00", "22:00", "01:00+1"]
}
