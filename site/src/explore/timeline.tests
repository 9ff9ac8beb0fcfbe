import test_tabs { css, open_tab, wait }
import ../rules/day { Crew }
import ../rules/fixtures/small_days { late_crew_day, with_reserve }
import ../rules/scenario { Scenario }
import ../steps { center_on, open_on }

with test_tabs

const evening_bar = `.bar[data-flight="405"]`

test "a bar starts when its flight really leaves, in the lane of its aircraft or its crew" {
  tab = open_tab("/")
  tab.resize(1440, 900)
  wait(1s)
  bar = tab.bounding_box(css(evening_bar))
  (seven, eight) =
    (tab.bounding_box(css(".hour", text: "19:00")), tab.bounding_box(css(".hour", text: "20:00")))
  minute = (eight.x - seven.x) / 60.0
  expect (bar.x - (seven.x + 5.0 * minute)).abs() < 1.0 and (bar.width - 75.0 * minute).abs() < 1.0
  expect bar.y - tab.bounding_box(css(".names div", text: "N74LK")).y == 5.0
}

test "the lanes can be crews, and a spare aircraft has a lane of its own" {
  tab = open_tab("/")
  expect tab.texts(css(".spare")) == ["Spare in Denver"]
  tab.click("By crew")
  expect tab.texts(css(".names span"))[..3] == ["Okafor", "Lindqvist", "Baptiste"]
  expect tab.texts(css(".spare")) == ["Reserve in Boston"]
  expect (tab.attribute(css(`.bar[data-flight="302"]`), "style") else "").contains("top: 0px")
}

test "by crew, each lane has its crew's hours, in words and as a band" {
  tab = open_tab("/")
  tab.resize(1440, 900)
  expect tab.count(css(".duty, .names small")) == 0
  tab.click("By crew")
  wait(1s)
  hours = tab.texts(css(".names small"))
  expect [hours[0], hours[11], hours[14]] == ["06:30–20:30", "12:30–22:00", "20:00–04:00+1"]

  (eight, ten) =
    (tab.bounding_box(css(".hour", text: "20:00")), tab.bounding_box(css(".hour", text: "22:00")))
  (amari, ito) =
    (tab.bounding_box(css("[data-crew=Amari]")), tab.bounding_box(css("[data-crew=Ito]")))
  expect (amari.x + amari.width - ten.x).abs() < 1.0 and (ito.x - eight.x).abs() < 1.0

  // Ito goes on past the last hour that's drawn, so that band has no end.
  expect tab.count(css(".ends[data-crew=Amari]")) == 1
    and tab.count(css(".ends[data-crew=Ito]")) == 0
}

test "a crew may have only a start, only an end, or hours that are off the timeline" {
  var day = with_reserve(late_crew_day(a_ends: "13:00"), "19:00")
  day.crews[1].start = 600
  day.crews.push(Crew { name: "C", changeover: 30 })
  tab = open_on(Scenario { day })
  tab.click("By crew")
  expect tab.texts(css(".names :is(span, small)"))
    == ["A", "until 13:00", "B", "from 10:00", "R", "19:00–20:00", "C"]
  expect tab.count(css(".duty")) == 2 and tab.texts(css(".spare")) == ["Reserve in Denver"]
}

test "the trail is picked out, and choosing a bar centers its flight" {
  tab = open_tab("/")
  expect tab.texts(css(".bar.on-trail b"))
    == ["101 +120", "302 +95", "303 +85", "404 +75", "405 +65", "703 +55", "406 +55"]
  expect tab.count(css(".threads path")) == 7

  // Every bar is drawn after the threads, and so over them.
  expect tab.count(css(".threads ~ .bar")) == 37
  tab.click("Flight 105, Miami to Atlanta, leaves 19:30, on time")
  expect tab.texts(css(".bar.on-trail b")) == ["105"] and tab.count(css(".threads path")) == 0
  expect tab.texts(css(".headline h2")) == ["Miami to Atlanta"]
}

test "there's a way back up to the answer" {
  tab = open_tab("/")
  tab.click("Flight 805, Las Vegas to Denver, leaves 18:35, 35 minutes late")
  expect tab.bounding_box(css(".answer")).y < 0.0
  tab.click("Up to flight 805")
  wait(1s)
  expect tab.bounding_box(css(".answer")).y >= 0.0
}

test "a late flight's line is where it was planned, and a thread runs from landing to departure" {
  tab = open_tab("/")
  tab.resize(1440, 900)
  tab.click("Follow Oil leak in Dallas")
  center_on(tab, 804, from: :trail)
  center_on(tab, 805, from: :trail)
  wait(1s)
  first = tab.bounding_box(css(`.bar[data-flight="803"]`))
  second = tab.bounding_box(css(`.bar[data-flight="804"]`))
  planned = tab.bounding_box(css(`.planned:has(+ [data-flight="803"])`))
  thread = tab.bounding_box(css(".threads path:last-child"))

  // Flight 803 takes 120 minutes, and is 90 late.
  expect (first.x - planned.x - first.width * 0.75).abs() < 1.0
  expect (thread.x - (first.x + first.width)).abs() < 3.0
  expect (thread.x + thread.width - second.x).abs() < 3.0
}
