import test_tabs { css }
import ../steps { board, open_sheet, save }

with test_tabs

test "a renamed aircraft keeps its flights, and a quicker turnaround is felt" {
  tab = open_sheet("Aircraft 9")
  tab.click("Edit aircraft N74LK")
  save(tab, [("Tail number", "N1"), ("Minutes needed between flights", "20")])
  expect board(tab) == ["18:00", "18:50", "20:05"] and tab.has_text(css(".eyebrow"), "N1")
}

test "a new spare can be swapped in" {
  tab = open_sheet("Aircraft 9")
  tab.click("Add an aircraft")
  save(tab, [("Tail number", "N80LK"), ("Starts the day at", "jfk")])
  tab.click("Explore")
  tab.click("Swap aircraft…")
  expect tab.is_visible("Flight 405 leaves at 18:00. N74LK is then done for the day.")
}

test "only an aircraft with no flights can be removed" {
  tab = open_sheet("Aircraft 9")
  tab.click("Remove aircraft N74LK")
  expect tab.is_visible("Can't remove aircraft N74LK. Flight 401 needs aircraft N74LK.")
  tab.click("Remove aircraft N79LK")
  expect tab.is_visible("Aircraft 8")
}

test "a number that's out of range or missing isn't saved" {
  tab = open_sheet("Aircraft 9")
  tab.click("Edit aircraft N74LK")
  for seats in ["-1", "1000", "many", ""] {
    save(tab, [("Seats", seats)])
    expect tab.count(css("dialog[open]")) == 1
  }

  tab.click("Cancel")
  expect tab.is_disabled("Undo")
}
