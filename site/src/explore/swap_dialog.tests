import json
import test_tabs { css, open_tab }
import ../airports
import ../rules/fixtures { aircraft, hub_day, leaking_day, odd_day, random_moves }
import ../rules/model { Model }
import ../rules/scenario { Scenario }

with test_tabs

test "only an aircraft that's there and big enough is offered" {
  tab = open_tab("/")
  tab.click("Swap aircraft…")
  expect tab.has_text(css("dialog"), "N74LK is in New York from 18:30 until 19:05.")
  expect tab.texts(css(".possible p"))
    == ["N75LK · 160 seats", "Flight 405 leaves at 18:00. N74LK takes 504 to Miami."]
  expect tab.texts(css(".possible .tradeoff"))
    == ["Saves 175 min, misses 1 connection (4 passengers), brings 1 flight within hours"]
  expect tab.texts(css(".refused li")) == [
    "N76LK N76LK has 76 seats, and flight 405 has 122 passengers.",
    "N71LK In Miami at 19:05.",
    "N72LK In the air at 19:05.",
    "N73LK In Denver at 19:05.",
    "N77LK In Boston at 19:05.",
    "N78LK In the air at 19:05.",
    "N79LK In Denver at 19:05.",
  ]
}

test "a swap puts the flight on time, and keeps it centered" {
  tab = open_tab("/")
  tab.click("Swap aircraft…")
  tab.click("Swap with N75LK")
  expect tab.count(css("dialog[open]")) == 0
  expect tab.texts(css(".eyebrow")) == ["Flight 405 · N75LK · Crew Moreau · 122 passengers"]
  expect tab.texts(css(".board dd")) == ["18:00", "18:00", "19:15"]
  expect tab.texts(css(".totals dd")) == ["1,115 was 1,290", "16 was 19", "2 was 1", "0 was 1"]
}

test "a swap that puts a flight out of hours says so, before and after it's tried" {
  tab = open_tab("/")
  tab.store(:local, "scenario", json.encode(Scenario { day: leaking_day() }))
  tab.click("Follow Oil leak")
  tab.click("Swap aircraft…")
  price = "Saves 270 min, misses no more connections, puts 1 flight out of hours"
  expect tab.texts(css(".possible .tradeoff"))
    == ["Saves 330 min, misses no more connections", price]
  tab.click("Swap with N3")
  expect tab.texts(css(".moves .tradeoff")) == [price]
  expect tab.texts(css(".totals dd")) == ["60 was 330", "1 was 2", "0", "1 was 0"]
  tab.click("4 by 30 min")
  expect tab.texts(css(".board dd")) == ["11:00", "12:00", "14:00"]
  expect tab.texts(css(".overrun strong")) == ["Out of hours by 30 minutes."]
}

test "closing the dialog changes nothing" {
  tab = open_tab("/")
  tab.click("Center flight 101")
  tab.click("Swap aircraft…")
  tab.press("escape")
  expect tab.count(css("dialog[open]")) == 0 and tab.is_disabled("Undo")
}

test "an aircraft that would have to jump is said to be where it landed" {
  var day = hub_day()
  day.flights[1].from = "SEA"
  day.aircraft.push(aircraft("S", "SEA"))
  tab = open_tab("/")
  tab.store(:local, "scenario", json.encode(Scenario { day }))
  tab.click("Center flight 2")
  tab.click("Swap aircraft…")
  expect tab.texts(css("dialog p")) == [
    "A is in Denver, but this flight leaves from Seattle. A swap needs both aircraft there.",
    "No aircraft can take this flight.",
  ]
  expect tab.texts(css(".refused li")).last() == "S In Seattle at 08:30."
}

test "each flight's aircraft is said to be where the slow model left it, on awkward days" {
  set_time_limit(120s)
  tab = open_tab("/")
  for seed in 1..=6 {
    day = odd_day(u32(seed))
    moves = random_moves(day, u32(seed), 3)
    tab.store(:local, "scenario", json.encode(Scenario { day, moves }))
    rotas = Model.of(day, moves).rotas
    for plane in day.aircraft {
      var place = plane.base
      for flight in rotas[plane.tail] {
        tab.click(css(".bar[data-flight='{flight.number}']"))
        tab.click("Swap aircraft…")
        expect tab.has_text(css("dialog"), "{plane.tail} is in {airports.city(place)}")
        tab.press("escape")
        place = flight.to
      }
    }
  }
}
