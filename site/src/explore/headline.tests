import test_tabs { BrowserTab, css, open_tab, role }
import ../rules/fixtures/builders { fog }
import ../rules/fixtures/small_days { hub_day, late_crew_day }
import ../rules/scenario { Scenario }
import ../steps { center_on, open_on, open_sheet, save }

with test_tabs

test "the first screen explains the evening flight" {
  tab = open_tab("/")
  expect tab.texts(css(".headline h2")) == ["New York to Boston"]
  expect tab.texts(css(".board dd")) == ["18:00", "19:05", "20:20"]
  expect tab.texts(css(".answer")) == [
    "65 minutes late because of Fog in San Francisco, 4 flights back, in a city it never visits. "
      + "It goes on to delay 2 more flights, with 171 passengers.",
  ]
}

// The answer under a flight's cities, with a "|" between the parts of a list.
fn answer_for(tab: BrowserTab, number: Int) -> Text {
  center_on(tab, number, from: :finder)
  is_list = tab.count(css(".answer ul")) > 0
  tab.texts(css(if is_list { ".answer :is(strong, li, p)" } else { ".answer" })).join("|")
}

test "snow that holds a flight bound for Chicago isn't far from Chicago's flights" {
  tab = open_sheet("Disruptions 2")
  tab.click("Add a disruption")
  tab.type("Flights that it holds", "401")
  tab.click(role(:option, "401 BOS–ORD 07:30"))
  save(tab, [("What happened", "Snow in Chicago"), ("Until", "09:00")])

  expect answer_for(tab, 401)
    == "90 minutes late because of Snow in Chicago, at its own gate. "
      + "It goes on to delay 2 more flights, with 200 passengers."
  expect answer_for(tab, 402)
    == "75 minutes late because of Snow in Chicago, 1 flight back. "
      + "It goes on to delay 1 more flight, with 104 passengers."
  expect answer_for(tab, 403)
    == "65 minutes late because of Snow in Chicago, 2 flights back. The delay stops here."
}

test "a disruption's name doesn't say which end of a held flight it's at" {
  expect answer_for(open_tab("/"), 302)
    == "95 minutes late because of Fog in San Francisco, 1 flight back. "
      + "It goes on to delay 7 more flights, with 847 passengers."
}

// The fog holds 101 too, which lands in Denver, but isn't on this trail.
test "each of two tied causes is judged by its own flights on the trail" {
  expect answer_for(open_tab("/"), 204)
    == "30 minutes late|Fog in San Francisco, 3 flights back, in a city it never visits|"
      + "Oil leak in Dallas, 1 flight back|The delay stops here."
}

test "a tight link is only where its flight leaves from" {
  tab = open_sheet("Disruptions 2")
  tab.click("Remove “Fog in San Francisco”")
  tab.click("Remove “Oil leak in Dallas”")
  tab.click("Flights 37")
  tab.click("Edit flight 402")
  save(tab, [("Minutes gate to gate", "120")])

  expect answer_for(tab, 404)
    == "25 minutes late|"
      + "Tight turnaround before 403 in St. Louis, 1 flight back, in a city it never visits|"
      + "Tight crew change before 403 in St. Louis, 1 flight back, in a city it never visits|"
      + "It goes on to delay 3 more flights, with 293 passengers."
}

test "several original causes are a list, with the disruptions first" {
  var day = late_crew_day()
  (day.crews[0].start, day.crews[0].changeover) = (480, 90)
  tab = open_on(Scenario { day })
  center_on(tab, 2, from: :finder)
  expect tab.texts(css(".answer li")) == [
    "Fog, 1 flight back",
    "Tight crew change before 2 in Denver, at its own gate",
    "Crew A's start at 08:00, 1 flight back, in a city it never visits",
  ]
}

test "three causes that tie are all named, listed and drawn" {
  // Flight 2 can leave at 08:30 by its aircraft, by a fog of its own, and by a repair.
  var day = hub_day()
  day.disruptions.append([fog(2, "08:30"), fog(2, "08:30")])
  day.disruptions[2].name = "Repair"
  tab = open_on(Scenario { day })
  expect answer_for(tab, 2)
    == "50 minutes late|Fog on 1, 1 flight back|Fog on 2, at its own gate|"
      + "Repair, at its own gate|It goes on to delay 1 more flight, with 100 passengers."
  expect tab.texts(css(".waiting-for .standing")) == ["Tied cause", "Tied cause", "Tied cause"]
  expect tab.texts(css(".trail .origin")).sorted() == ["Fog on 1", "Fog on 2", "Repair"]
  expect tab.texts(css(".trail .flight:has(.tie) b")) == ["2"]
}

test "a flight that's out of hours says so with the minutes, whether it's late or not" {
  day = late_crew_day(a_ends: "13:00", b_ends: "12:59")
  tab = open_on(Scenario { day })
  expect tab.count(css(".overrun")) == 0
  tab.click("3 by 120 min")
  expect tab.texts(css(".overrun"))
    == ["Out of hours by 120 minutes. It lands at 15:00, and crew A ends at 13:00."]
  tab.click("Flight 4, Denver to Los Angeles, leaves 11:00, on time, out of hours by 1 minute")
  expect tab.texts(css(".answer, .overrun")) == [
    "It leaves on time. Nothing holds it up.",
    "Out of hours by 1 minute. It lands at 13:00, and crew B ends at 12:59.",
  ]
}
