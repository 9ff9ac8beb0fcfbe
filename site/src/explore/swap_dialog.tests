import test_tabs { BrowserTab, css, open_tab }
import ../airports
import ../rules/day { Crew, Day }
import ../rules/fixtures/builders { aircraft, day_of, flight }
import ../rules/fixtures/generated { odd_day, random_moves }
import ../rules/fixtures/small_days { hub_day, late_crew_day, leaking_day, with_reserve }
import ../rules/model { Model }
import ../rules/scenario { Scenario }
import ../steps { center_on, open_on, save, store, totals }

with test_tabs

test "only an aircraft that's there and big enough is offered" {
  tab = open_tab("/")
  tab.click("Swap aircraft…")
  expect tab.has_text(css("dialog"), "N74LK is in New York from 18:30 until 19:05.")
  expect tab.texts(css(".possible p"))
    == ["N75LK · 160 seats", "Flight 405 leaves at 18:00. N74LK takes 504 to Miami."]
  expect tab.texts(css(".possible .tradeoff"))
    == ["Saves 175 min, misses 1 connection (4 passengers), brings 1 flight within hours"]
  expect tab.texts(css(".refused li")) == [
    "N76LK N76LK has 76 seats, and flight 405 has 122 passengers.",
    "N71LK In Miami at 19:05.",
    "N72LK In the air at 19:05.",
    "N73LK In Denver at 19:05.",
    "N77LK In Boston at 19:05.",
    "N78LK In the air at 19:05.",
    "N79LK In Denver at 19:05.",
  ]
}

test "a swap puts the flight on time, and keeps it centered" {
  tab = open_tab("/")
  tab.click("Swap aircraft…")
  tab.click("Swap with N75LK")
  expect tab.count(css("dialog[open]")) == 0
  expect tab.texts(css(".eyebrow")) == ["Flight 405 · N75LK · Crew Moreau · 122 passengers"]
  expect tab.texts(css(".board dd")) == ["18:00", "18:00", "19:15"]
  expect totals(tab) == ["1,115 was 1,290", "16 was 19", "2 was 1", "0 was 1"]
}

test "a swap that puts a flight out of hours says so, before and after it's tried" {
  tab = open_on(Scenario { day: leaking_day() })
  tab.click("Follow Oil leak")
  tab.click("Swap aircraft…")
  price = "Saves 270 min, misses no more connections, puts 1 flight out of hours"
  expect tab.texts(css(".possible .tradeoff"))
    == ["Saves 330 min, misses no more connections", price]
  tab.click("Swap with N3")
  expect tab.texts(css(".moves .tradeoff")) == [price]
  expect totals(tab) == ["60 was 330", "1 was 2", "0", "1 was 0"]
  tab.click("4 by 30 min")
  expect tab.texts(css(".board dd")) == ["11:00", "12:00", "14:00"]
  expect tab.texts(css(".overrun strong")) == ["Out of hours by 30 minutes."]
}

test "closing the swap dialog changes nothing" {
  tab = open_tab("/")
  center_on(tab, 101, from: :trail)
  tab.click("Swap aircraft…")
  tab.press("escape")
  expect tab.count(css("dialog[open]")) == 0 and tab.is_disabled("Undo")
}

test "an aircraft that would have to jump is said to be where it landed" {
  var day = hub_day()
  day.flights[1].from = "SEA"
  day.aircraft.push(aircraft("S", "SEA"))
  tab = open_on(Scenario { day })
  center_on(tab, 2, from: :trail)
  tab.click("Swap aircraft…")
  expect tab.texts(css("dialog p")) == [
    "A is in Denver, but this flight leaves from Seattle. A swap needs both aircraft there.",
    "No aircraft can take this flight.",
  ]
  expect tab.texts(css(".refused li")).last() == "S In Seattle at 08:30."
}

test "each flight's aircraft is said to be where the slow model left it, on awkward days" {
  set_time_limit(120s)
  tab = open_tab("/")
  for seed in 1..=6 {
    day = odd_day(u32(seed))
    moves = random_moves(day, u32(seed), 3)
    store(tab, Scenario { day, moves })
    rotas = Model.of(day, moves).rotas
    for plane in day.aircraft {
      var place = plane.base
      for each in rotas[plane.tail] {
        center_on(tab, each.number)
        tab.click("Swap aircraft…")
        expect tab.has_text(css("dialog"), "{plane.tail} is in {airports.city(place)}")
        tab.press("escape")
        place = each.to
      }
    }
  }
}

// Opens the choice of crews for flight 2.
fn crews_for_2(take day: Day) -> BrowserTab {
  tab = open_on(Scenario { day })
  center_on(tab, 2, from: :trail)
  tab.click("Swap crew…")
  tab
}

test "only a crew that's there and has the hours is offered, and each other has its reason" {
  tab = open_tab("/")
  tab.click("703 by 10 min")
  tab.click("Swap crew…")
  expect tab.has_text(css("dialog"), "Crew Amari is in Boston from 17:15 until 20:50.")
  expect tab.texts(css(".possible :is(p, .tradeoff)")) == [
    "Ito · 20:00–04:00+1",
    "Flight 703 leaves at 20:50. Crew Amari is then done for the day.",
    "Saves no time, misses no more connections, brings 1 flight within hours",
  ]
  expect tab.texts(css(".refused li"))[..4] == [
    "Moreau Crew Amari would land flight 406 at 22:30, out of hours by 30 minutes.",
    "Singh Crew Singh would land flight 703 at 22:10, out of hours by 10 minutes.",
    "Okafor In Chicago at 20:50.",
    "Lindqvist In Atlanta at 20:50.",
  ]
  expect tab.count(css(".refused li")) == 13
}

test "a release that sends a flight off before its reserve starts rules the swap out" {
  tab = open_tab("/")
  tab.click("703 by 10 min")
  tab.click("Swap crew…")
  tab.click("Swap with Ito")
  expect tab.count(css(".overrun")) == 0 and totals(tab).last() == "0 was 1"
  expect tab.texts(css(".waiting-for .tradeoff"))
    == ["Saves 55 min, misses 1 connection (14 passengers), rules out a swap that you're trying"]
  tab.click("Release 703 from waiting for 405")
  expect tab.texts(css(".lapsed :is(p, small)")) == [
    "Swap crew Ito onto flight 703",
    "No longer possible. The two crews aren't on the ground there together.",
  ]
  expect tab.texts(css(".board dd"))[1] == "19:55"
}

test "a crew swap outlasts a reload and a new name, and can be taken back" {
  tab = crews_for_2(late_crew_day())
  price = "Saves 150 min, misses 1 connection (10 passengers)"
  expect tab.texts(css(".possible :is(p, .tradeoff)"))
    == ["B", "Flight 2 leaves at 09:00. Crew A takes 4 to Los Angeles.", price]
  tab.click("Swap with B")
  tab.reload()
  tab.click("Edit the day")
  tab.click("Crews 2")
  tab.click("Edit crew B")
  save(tab, [("Name", "Bell")])
  tab.click("Explore")
  expect tab.texts(css(".moves :is(p, .tradeoff)")) == ["Swap crew Bell onto flight 2", price]
  expect tab.texts(css(".bar.late b")) == ["1 +120"]
  for index, workers in ["N1 · Crew A", "N2 · Crew Bell", "N2 · Crew Bell", "N3 · Crew A"] {
    center_on(tab, index + 1)
    expect tab.has_text(css(".eyebrow"), workers)
  }

  tab.click("Take back: Swap crew Bell onto flight 2")
  expect totals(tab) == ["270", "3", "0", "0"]
}

test "a reserve's start is the original cause of what it delays" {
  tab = crews_for_2(with_reserve(late_crew_day(), "09:40"))
  tab.click("Swap with R")
  expect tab.has_text(css(".moves .tradeoff"), "Saves 100 min")
  expect tab.texts(css(".answer")) == [
    "40 minutes late because of Crew R's start at 09:40, at its own gate. "
      + "It goes on to delay 1 more flight, with 100 passengers.",
  ]
  center_on(tab, 3, from: :trail)
  expect tab.texts(css(".board .leaves dd, .answer mark")) == ["12:10", "Crew R's start at 09:40"]
}

test "a crew that hasn't started, or that's nowhere, is said to be so" {
  var day = with_reserve(late_crew_day(b_ends: "13:59"), "10:31")
  day.crews.push(Crew { name: "C", changeover: 30 })
  expect crews_for_2(day).texts(css("dialog .alert, .refused li")) == [
    "No crew can take this flight.",
    "B Crew B would land flight 3 at 14:00, out of hours by 1 minute.",
    "R Doesn't start until 10:31.",
    "C Has no base and no flights.",
  ]
}

test "a crew that would be handed a jump is said to be in the wrong city for it" {
  var day =
    day_of([flight(1, "DEN-ORD", "08:00", "N1", "A"), flight(2, "BOS-JFK", "12:00", "N2", "A")])
  day.crews.push(Crew { name: "R", changeover: 30, base: "DEN" })
  tab = open_on(Scenario { day })
  center_on(tab, 1)
  tab.click("Swap crew…")
  expect tab.texts(css("dialog .alert, .refused li")) == [
    "No crew can take this flight.",
    "R Crew R would be in Chicago, but flight 2 leaves from Boston.",
  ]
}

test "a hold or a slide strikes out a crew swap for as long as it's impossible" {
  tab = crews_for_2(late_crew_day(b_ends: "14:00"))
  tab.click("Swap with B")
  expect tab.has_text(css(".waiting-for .tradeoff"), "rules out a swap that you're trying")
  tab.click("Hold 2 for passengers from 1")
  expect tab.texts(css(".lapsed small"))
    == ["No longer possible. Crew B would land flight 3 at 15:00, out of hours by 60 minutes."]
  tab.click("Take back: Hold 2 for passengers from 1")
  tab.type("When Fog ends", "540")
  expect tab.count(css(".lapsed")) == 0 and tab.has_text(css(".eyebrow"), "Crew B")
  tab.type("When Fog ends", "545")
  expect tab.texts(css(".lapsed small"))
    == ["No longer possible. The two crews aren't on the ground there together."]
}
