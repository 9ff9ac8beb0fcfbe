import test_tabs { css }
import ./steps { board, open_sheet, save }

with test_tabs

test "a crew that needs longer becomes the cause" {
  tab = open_sheet("Crews 14")
  tab.click("Edit crew Moreau")
  save(tab, [("Minutes needed between flights", "120")])
  expect board(tab) == ["18:00", "19:15", "20:30"]
  expect tab.texts(css(".answer mark")) == ["Tight crew change before 405 in New York"]
}

test "a crew needs a name of its own" {
  tab = open_sheet("Crews 14")
  tab.click("Add a crew")
  save(tab, [("Name", "  ")])
  expect tab.is_visible("A name can't be blank.")
  save(tab, [("Name", " Moreau ")])
  expect tab.is_visible("The day already has crew Moreau.")
}
