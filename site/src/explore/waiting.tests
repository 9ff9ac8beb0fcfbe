import test_tabs { css, open_tab }
import ../rules/fixtures/builders { at }
import ../rules/fixtures/small_days { late_crew_day }
import ../rules/scenario { Scenario }
import ../steps { center_on, open_on }

with test_tabs

test "each link shows its sum, and only the latest is the cause" {
  tab = open_tab("/")
  expect tab.texts(css(".waiting-for .what")) == [
    "Aircraft N74LK on 404 from Chicago",
    "Crew Moreau on 503 from Atlanta",
    "4 passengers on 404 from Chicago",
  ]
  expect tab.texts(css(".waiting-for .working")) == [
    "Lands 18:30 + 35 min turnaround",
    "Lands 17:15 + 35 min crew change",
    "Lands 18:30 + 25 min, not held",
  ]
  expect tab.texts(css(".waiting-for .ready")) == ["19:05", "17:50", "18:55"]
  expect tab.texts(css(".waiting-for .standing")) == ["Cause", "75 min to spare", "10 min to spare"]
}

test "following each cause back leads to the fog" {
  tab = open_tab("/")
  for flight in [
    "404 from Chicago",
    "303 from Minneapolis",
    "302 from Denver",
    "101 from San Francisco",
  ] {
    tab.click(css(".waiting-for .holding button", text: flight))
  }

  expect tab.texts(css(".waiting-for .what")) == ["Crew Okafor", "Fog in San Francisco"]
  expect tab.texts(css(".waiting-for .standing")) == ["120 min to spare", "Cause"]
  expect tab.texts(css(".board dd")) == ["06:30", "08:30", "11:00"]
}

test "moving forward shows a tie, and then the end of the line" {
  tab = open_tab("/")
  expect tab.texts(css(".waiting-on .standing")) == ["Tied cause", "Tied cause", "Cause"]
  tab.click(css(".waiting-on [data-carrier=crew] button", text: "406 to Washington"))
  expect tab.texts(css(".waiting-for .standing")) == ["Tied cause", "Tied cause"]
  expect tab.is_visible("Nobody. Its aircraft, its crew and its passengers all finish here.")
}

test "passengers who aren't waited for are shown missing their flight" {
  tab = open_tab("/")
  tab.click(css(".waiting-for .holding button", text: "404 from Chicago"))
  tab.click(css(".waiting-for .holding button", text: "303 from Minneapolis"))
  expect tab.texts(css(".waiting-on .standing")) == ["Cause", "Cause", "Missed by 70 min"]
}

test "the bars end in the order that their links are ready, on each side of the scheduled time" {
  tab = open_tab("/")
  ends = ["aircraft", "crew", "passengers"].map(kind => {
    bar = tab.bounding_box(css(".waiting-for [data-carrier={kind}] .filled"))
    bar.x + bar.width
  })

  // The three are ready 65 minutes after 18:00, 10 before it and 55 after it.
  due = tab.bounding_box(css(".waiting-for [data-carrier=crew] .due")).x
  minute = (ends[0] - due) / 65.0
  expect minute > 1.0
  expect (ends[1] - (due - 10.0 * minute)).abs() < 5.0
    and (ends[2] - (due + 55.0 * minute)).abs() < 5.0
}

test "a link that's ready on the minute of a flight that's on time is neither a cause nor missed" {
  tab = open_tab("/")
  tab.type("When Fog in San Francisco ends", "445")
  expect tab.texts(css(".waiting-for .standing")).first() == "Just in time"
}

test "a crew's start is a link of its first flight alone, and can tie with the fog" {
  var day = late_crew_day()
  day.crews[0].start = at("08:00")
  tab = open_on(Scenario { day })
  tab.click("Follow Crew A's start at 08:00")
  expect tab.texts(css(".waiting-for :is(.what, .ready, small)")) == [
    "Crew A", "08:00", "Starts at 08:00", "Tied cause",
    "Fog", "08:00", "An original cause", "Tied cause",
  ]

  center_on(tab, 2, from: :trail)
  expect tab.texts(css(".waiting-for .working"))
    == ["Lands 10:00 + 30 min crew change", "Lands 10:00 + 30 min, not held"]
  expect tab.texts(css(".answer mark")).sorted() == ["Crew A's start at 08:00", "Fog"]
  expect tab.texts(css(".trail .origin")).sorted() == ["Crew A's start at 08:00", "Fog"]
}
