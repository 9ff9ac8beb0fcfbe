import test_tabs { css, open_tab, role }
import ./rules/fixtures/generated { odd_day }
import ./rules/scenario { Scenario }
import ./sample
import ./steps { open_on }

with test_tabs

test "a flight is found by its cities, from either screen" {
  tab = open_tab("/")
  tab.click("Edit the day")
  tab.press("/")
  expect tab.is_focused("Find a flight")
  tab.type("Find a flight", "phoenix denver")
  expect tab.texts(role(:option)) == ["204 Denver to Phoenix +30", "301 Phoenix to Denver"]
  tab.press("enter")
  expect tab.texts(css(".eyebrow b")) == ["Flight 204"] and tab.value("Find a flight") == ""
}

test "a flight's number finds that flight first, though another's tail has it too" {
  var day = sample.day()
  day.flights[4].number = 5
  day.flights[36].number = 71
  tab = open_on(Scenario { day })
  tab.type("Find a flight", "71")
  expect tab.texts(css("[role=option] b")) == ["71", "5", "101", "102", "103", "104"]
  tab.press("enter")
  expect tab.texts(css(".eyebrow b")) == ["Flight 71"]
}

test "every flight is found by its number, whatever digits the other names have" {
  digits = List.filled_by(20, it => "{it}").join("")
  var day = odd_day(1)
  for edit each in day.aircraft { each.tail = "{each.tail}{digits}" }
  for edit each in day.flights { each.aircraft = "{each.aircraft}{digits}" }
  for edit each in day.disruptions {
    if edit each.grounding is some(held) { held.tail = "{held.tail}{digits}" }
  }

  tab = open_on(Scenario { day })
  for flight in day.flights {
    tab.type("Find a flight", " {flight.number} ")
    tab.press("enter")
    expect tab.texts(css(".eyebrow b")) == ["Flight {flight.number}"]
  }
}
