import test_tabs { css, open_tab }
import ../rules/day { Connection, Day }
import ../rules/fixtures/builders { at, day_of, flight, repair }
import ../rules/fixtures/small_days { late_crew_day, leaking_day, with_reserve }
import ../rules/scenario { Scenario }
import ../steps { center_on, open_on }

with test_tabs

test "the advice reaches up the trail, and trying it does what it said" {
  tab = open_tab("/")
  expect tab.texts(css(".offer p")) == [
    "Swap N75LK onto flight 405",
    "405 would leave at 18:00.",
    "Swap crew Lindqvist onto flight 302",
    "405 would leave at 18:00.",
    "Release 404 from waiting for 303",
    "405 would leave at 18:00.",
  ]

  // Flights 404, 405, 406, 504 and 703 all go on time.
  saving = "Saves 260 min, misses 1 connection (23 passengers), brings 1 flight within hours"
  expect tab.texts(css(".offer .tradeoff")).last() == saving
  tab.click("Try: Release 404 from waiting for 303")
  expect tab.texts(css(".moves .tradeoff")) == [saving]
  expect tab.texts(css(".answer")) == ["It leaves on time. Nothing holds it up."]
  expect tab.count(css(".advice")) == 0
  expect tab.is_visible(
    "Release 404 from waiting for 303. Saves 260 min, misses 1 connection (23 passengers) "
      + "and brings 1 flight within hours."
  )
}

test "nothing helps a flight that's in the fog itself" {
  tab = open_tab("/")
  center_on(tab, 101, from: :trail)
  expect tab.is_visible("No single swap or release on its trail would help it.")
}

test "a crew swap far up the trail is suggested, and puts the flight on time" {
  tab = open_tab("/")
  price = "Saves 485 min, misses 1 connection (9 passengers), rescues 1 connection (6 passengers), "
    + "brings 1 flight within hours"
  expect tab.texts(css(".offer .tradeoff"))[1] == price
  tab.click("Try: Swap crew Lindqvist onto flight 302")
  expect tab.texts(css(".moves .tradeoff")) == [price]
  for number in [302, 405] {
    expect tab.texts(css(".bar[data-flight='{number}'] b")) == ["{number}"]
  }

  tab.type("Find a flight", "Okafor")
  expect tab.texts(css("[role=option] b")) == ["101", "102", "103"]
}

test "a swap that would put a flight out of hours isn't suggested" {
  tab = open_on(Scenario { day: leaking_day() })
  tab.click("Follow Oil leak")
  expect tab.texts(css(".offer :is(b, .tradeoff)"))
    == ["Swap N1 onto flight 2", "Saves 330 min, misses no more connections"]
}

test "a flight that's on time, but out of hours, is offered a crew that has the hours" {
  day = with_reserve(late_crew_day(a_ends: "12:59", b_ends: "12:59"), "09:40")
  tab = open_on(Scenario { day })
  tab.click("4 by 1 min")
  expect tab.texts(css(".advice :is(h3, p)")) == [
    "To get 4 within hours",
    "Swap crew R onto flight 4",
    "4 would leave at 11:00, and land within hours.",
  ]
  tab.click("Try: Swap crew R onto flight 4")
  expect tab.count(css(".advice, .overrun")) == 0
}

test "every move that brings a flight within hours can be reached, though only four show" {
  tab = open_tab("/")
  tab.click("703 by 10 min")
  expect tab.texts(css(".advice h3, .offer b")) == [
    "To get 703 within hours, or away sooner",
    "Swap N75LK onto flight 405",
    "Swap crew Lindqvist onto flight 302",
    "Release 703 from waiting for 405",
    "Release 404 from waiting for 303",
  ]

  tab.click("1 more way to bring it within hours")
  tab.click("Try: Swap crew Ito onto flight 703")
  expect tab.texts(css(".advice h3")) == ["To get 703 away sooner"]
}

// A leak holds flight 1 until 14:00, and flight 2 is out of hours by five minutes.
fn overrun_day() -> Day {
  var day = day_of(
    [flight(1, "DEN-ORD", "08:00", "N1", "A"), flight(2, "DEN-SFO", "10:00", "N2", "B")],
    disruptions: [repair("N1", "07:00", "14:00")],
  )

  day.crews[1].end = at("10:55")
  day
}

test "a price says that a move takes a flight further out of hours, before and after it's tried" {
  further = "takes 1 flight further out of hours (240 min)"
  price = "Saves 120 min, misses no more connections, {further}"
  tab = open_on(Scenario { day: overrun_day() })
  expect tab.texts(css(".offer :is(b, .tradeoff)")) == ["Swap N2 onto flight 1", price]
  tab.click("Swap aircraft…")
  expect tab.texts(css(".possible .tradeoff")) == [price]
  tab.click("Swap with N2")
  expect tab.texts(css(".moves .tradeoff")) == [price]
  expect tab.is_visible(
    "Swap N2 onto flight 1. Saves 120 min, misses no more connections and {further}."
  )
}

test "a price adds up the extra minutes of all the flights that go further out of hours" {
  var day = overrun_day()
  day.flights.push(flight(3, "SFO-BOS", "12:00", "N2", "B"))
  tab = open_on(Scenario { day })
  expect tab.texts(css(".offer .tradeoff"))
    == ["Adds 90 min, misses no more connections, takes 2 flights further out of hours (450 min)"]
}

test "a move that takes a flight further out of hours is still suggested on the sample" {
  tab = open_tab("/")
  center_on(tab, 102)
  expect tab.texts(css(".offer:has([aria-label='Try: Swap N73LK onto flight 102']) .tradeoff"))
    == ["Saves 190 min, misses no more connections, takes 1 flight further out of hours (5 min)"]
  tab.click("Try: Swap N73LK onto flight 102")
  expect tab.texts(css(".overruns button")) == ["703 by 15 min"]
}

test "a swap that's further on along the trail is suggested" {
  // With flight 1 on N3, crew A is in time to take 2 out before its check begins.
  var day = day_of(
    [
      flight(1, "DEN-ORD", "06:00", "N1", "A"),
      flight(2, "ORD-DEN", "08:00", "N2", "A"),
      flight(3, "DEN-SFO", "10:00", "N3", "A"),
    ],
    disruptions: [repair("N1", "05:00", "08:00"), repair("N2", "09:00", "12:00", name: "Check")],
  )

  (day.crews[0].end, day.aircraft[0].seats, day.flights[1].passengers) = (at("12:00"), 100, 150)
  tab = open_on(Scenario { day })
  center_on(tab, 2)
  expect tab.texts(css(".offer :is(p, .tradeoff)")) == [
    "Swap N1 onto flight 3",
    "2 would leave at 08:00, and land within hours.",
    "Saves 570 min, misses no more connections, brings 2 flights within hours",
  ]
}

test "a trade that can be made from two flights on the trail is suggested from each, in order" {
  day = day_of(
    [
      flight(1, "DEN-ORD", "08:00", "N1", "A"),
      flight(2, "ORD-DEN", "09:30", "N2", "A"),
      flight(3, "DEN-SFO", "11:00", "N3", "A"),
    ],
    disruptions: [repair("N1", "07:00", "10:00")],
  )

  tab = open_on(Scenario { day })
  center_on(tab, 2)
  (news, price) = ("2 would leave at 09:30.", "Saves 360 min, misses no more connections")
  expect tab.texts(css(".offer :is(p, .tradeoff)"))
    == ["Swap N3 onto flight 1", news, price, "Swap N1 onto flight 3", news, price]
}

test "a release further on along the trail is suggested if it brings back a swap that would help" {
  // Crew B hasn't the hours for flight 3 while that's held, so it can't take 1 and 3 from crew A.
  var day = day_of([
    flight(1, "DEN-ORD", "08:00", "N1", "A"),
    flight(2, "DEN-SFO", "09:00", "N2", "B"),
    flight(3, "ORD-BOS", "09:30", "N1", "A"),
  ])

  (day.crews[0].start, day.crews[1].end) = (at("09:00"), at("11:00"))
  day.connections = [
    Connection { inbound: 1, outbound: 3, passengers: 10, transfer: 90, is_held: true },
  ]
  tab = open_on(Scenario { day, moves: [:swap_crew(1, "B")] })
  center_on(tab, 1)
  expect tab.texts(css(".lapsed p")) == ["Swap crew B onto flight 1"]
  expect tab.texts(css(".offer p")) == ["Release 3 from waiting for 1", "1 would leave at 08:00."]
}
