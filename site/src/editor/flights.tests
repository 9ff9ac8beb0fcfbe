import test_tabs { css, wait }
import ../rules/fixtures/small_days { turned_day }
import ../rules/scenario { Scenario }
import ../steps { board, center_on, open_editor_on, open_sheet, save }

with test_tabs

test "a new flight carries on from its aircraft, and inherits its delay" {
  tab = open_sheet("Flights 37")
  tab.click("Add a flight")
  tab.type("Aircraft", "N77LK")
  tab.focus("Flight number")
  expect (tab.value("From"), tab.value("Crew"), tab.value("Due out at"))
    == ("YUL", "Amari", "21:45")
  tab.type("Flight number", "704")
  tab.type("Passengers", "50")
  tab.type("To", "toronto")
  tab.type("Minutes gate to gate", "90")
  tab.click("Save")

  tab.click("Explore")
  center_on(tab, 704, from: :trail)
  expect tab.texts(css(".headline h2")) == ["Montreal to Toronto"]

  // Flight 703 lands at 22:10, and its crew needs five minutes more than its aircraft.
  expect tab.texts(css(".board dd")) == ["21:45", "22:45", "00:15+1"]
}

test "a mistake is explained, and what was typed stays" {
  tab = open_sheet("Flights 37")
  tab.click("Edit flight 102")
  for (label, wrong, right, reason) in [
    ("Flight number", "101", "102", "The day already has flight 101."),
    ("Due out at", "9.55", "09:55", "Give the time on a 24-hour clock, such as 18:05."),
    ("To", "den", "DFW", "Flight 102 has to land at a different airport."),
    ("To", "Paris", "DFW", "Give an airport as three letters, such as DEN, in place of “Paris”."),
  ] {
    tab.type(label, wrong)
    tab.click("Save")
    expect tab.texts(css("dialog [role=alert]")) == [reason] and tab.value(label) == wrong
    tab.type(label, right)
  }

  tab.click("Cancel")
  expect tab.is_disabled("Undo")
}

test "a flight can't be moved away from its connecting passengers" {
  tab = open_sheet("Flights 37")
  tab.click("Edit flight 101")
  tab.type("To", "LAX")
  tab.click("Save")
  expect tab.is_visible(
    "Passengers can't connect from 101 to 302: one lands at LAX and the other leaves DEN."
  )
}

test "removing a flight in the middle of a day leaves a warning, until it's undone" {
  tab = open_sheet("Flights 37")
  tab.click("Remove flight 102")
  expect tab.texts(css(".doubts li")) == [
    "N71LK is at DEN, but its flight 103 leaves from DFW.",
    "Crew Lindqvist is at DEN, but its flight 103 leaves from DFW.",
  ]
  tab.click("Undo")
  expect tab.count(css(".doubts")) == 0
}

test "removing a flight removes its connections, and one Undo brings them all back" {
  tab = open_sheet("Flights 37")
  tab.click("Remove flight 303")
  expect tab.is_visible("Flights 36") and tab.is_visible("Connections 6")
  tab.click("Undo")
  expect tab.is_visible("Flights 37") and tab.is_visible("Connections 8")
}

test "the table has the timetable's times, and not the forecast's" {
  tab = open_sheet("Flights 37")
  expect tab.texts(css("tbody td"))[..8]
    == ["101", "SFO", "DEN", "06:30", "09:00", "152", "N71LK", "Okafor"]
}

test "a renumbered flight keeps its swap, and stays centered" {
  tab = open_sheet("Flights 37")
  tab.click("Explore")
  tab.click("Try: Swap N75LK onto flight 405")
  tab.click("Edit the day")
  tab.click("Edit flight 405")
  save(tab, [("Flight number", "415")])
  expect board(tab) == ["18:00", "18:00", "19:15"]
  expect tab.texts(css(".moves p")) == ["Swap N75LK onto flight 415"]
}

test "a form that was left open doesn't wipe out another tab's edit" {
  (first, second) = (open_sheet("Flights 37"), open_sheet("Flights 37"))
  first.click("Edit flight 405")
  second.click("Edit flight 405")
  save(second, [("Due out at", "18:30")])
  save(first, [("Passengers", "99")])
  expect board(second)[0] == "18:30"
  expect first.is_visible(
    "This has changed in another tab. Cancel, and start from what's there now."
  )
  expect first.value("Passengers") == "99"
}

test "a flight that's due in after midnight sorts last, and is found by the time that it shows" {
  tab = open_sheet("Flights 37")
  tab.click("Edit flight 105")
  save(tab, [("Due out at", "23:20")])
  tab.click("Due in")
  times = tab.texts(css("tbody td:nth-child(5)"))
  expect times[..2] == ["08:35", "08:40"] and times[35..] == ["22:05", "01:15+1"]

  for (search, found) in [("01:15", ["105"][..]), ("1515", [])] {
    tab.type("Search", search)
    wait(1s)
    expect tab.texts(css("tbody td:nth-child(1):not(:only-child)")) == found.map(it => Text(it))
  }
}

test "a kept turn is told of, and outlasts edits until it's given up" {
  tab = open_editor_on(Scenario { day: turned_day() })
  tab.click("Edit flight 1")
  save(tab, [("Flight number", "7"), ("Due out at", "08:15")])
  tab.click("Edit flight 3")
  save(tab, [("Due out at", "11:00")])
  expect tab.texts(css(".sheet .alert")) == [
    "Kept swaps overrule the timetable for flights 2, 3 and 7. An aircraft or a crew that has "
      + "several of these works them in that order.",
  ]
  expect tab.count(css(".doubts")) == 0 and board(tab) == ["08:15", "12:30", "13:30"]

  tab.click("Edit the day")
  tab.click("Edit flight 7")
  tab.click("Keep its turn, whenever it's due out")
  save(tab, [])
  expect board(tab) == ["08:15", "08:15", "09:15"]
}

test "a new flight carries on after all that its aircraft is kept to fly" {
  tab = open_editor_on(Scenario { day: turned_day() })
  tab.click("Add a flight")
  expect not tab.is_visible("Keep its turn, whenever it's due out")
  tab.type("Aircraft", "N2")
  save(tab, [
    ("Flight number", "4"),
    ("Passengers", "9"),
    ("To", "BOS"),
    ("Minutes gate to gate", "60"),
  ])
  expect tab.count(css(".doubts")) == 0
  tab.click("Explore")
  center_on(tab, 4, from: :trail)
  expect board(tab) == ["12:00", "13:30", "14:30"]
}
