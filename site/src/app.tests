import test_tabs { css, open_tab, role }

with test_tabs

test "the brackets walk the trail, and stop at its ends" {
  tab = open_tab("/")
  var seen = List<Text>()
  for key in ["]", "]", "[", "[", "[", "[", "[", "["] {
    tab.press(key)
    seen.append(tab.texts(css(".eyebrow b")))
  }

  expect seen == [703, 703, 405, 404, 303, 302, 101, 101].map(number => "Flight {number}")
}

test "a flight is found by its cities, from either screen" {
  tab = open_tab("/")
  tab.click("Edit the day")
  tab.press("/")
  expect tab.is_focused("Find a flight")
  tab.type("Find a flight", "phoenix denver")
  expect tab.texts(role(:option)) == ["204 Denver to Phoenix +30", "301 Phoenix to Denver"]
  tab.press("enter")
  expect tab.texts(css(".eyebrow b")) == ["Flight 204"] and tab.value("Find a flight") == ""
}

test "the keys undo and redo, and the help lists them" {
  tab = open_tab("/")
  tab.click("Try: Swap N75LK onto flight 405")
  tab.press("control+z")
  expect tab.count(css(".moves li")) == 0
  tab.press("control+shift+z")
  expect tab.count(css(".moves li")) == 1
  tab.press("?")
  expect tab.is_visible("How it works") and tab.is_visible("Redo")
}

test "when the centered flight is removed, the latest one stands in" {
  tab = open_tab("/")
  tab.click("Edit the day")
  tab.click("Remove flight 405")
  tab.click("Explore")
  expect tab.texts(css(".eyebrow b")) == ["Flight 101"]
}

test "both screens fit a phone" {
  tab = open_tab("/")
  tab.resize(360, 740)
  expect not tab.overflows_horizontally(css("html"))
  tab.click("Edit the day")
  expect not tab.overflows_horizontally(css("html"))
}

test "nothing that a person presses or types breaks the page" {
  set_time_limit(120s)
  open_tab("/").run_random_steps(150)
}
