import random
import test_tabs { BrowserTab, css, open_tab, wait }
import ../rules/day { Aircraft, Connection, Crew, Day, Disruption }
import ../rules/fixtures/builders { aircraft, day_of, flight, fog, held, shuttle }
import ../rules/fixtures/generated { tied_day }
import ../rules/scenario { Scenario }
import ../steps { Picker, center_on, open_on, store }

with test_tabs

test "the trail runs from the fog to the last flights that it delays" {
  tab = open_tab("/")
  expect tab.texts(css(".trail .origin")) == ["Fog in San Francisco"]
  expect tab.texts(css(".trail .flight b")) == ["101", "302", "303", "404", "405", "703", "406"]
  expect tab.texts(css(".trail .flight em"))
    == ["+120 min", "+95 min", "+85 min", "+75 min", "+65 min", "+55 min", "+55 min"]
  expect tab.count(css(".stage > svg path")) == 7
    and tab.texts(css(".trail .flight:has(.tie) b")) == ["406"]
  for line in [
    "101 delays 302 by crew",
    "302 delays 303 by aircraft",
    "303 delays 404 by passengers",
    "404 delays 405 by aircraft",
    "405 delays 406 by aircraft and crew",
    "405 delays 703 by passengers",
  ] {
    expect tab.count(test_tabs.role(:img, line)) == 1
  }
}

test "choosing a flight on the trail centers it" {
  tab = open_tab("/")
  center_on(tab, 101, from: :trail)
  expect tab.texts(css(".trail [aria-current=true] b")) == ["101"]
  expect tab.texts(css(".answer")) == [
    "120 minutes late because of Fog in San Francisco, at its own gate. "
      + "It goes on to delay 11 more flights, with 1,430 passengers.",
  ]
}

test "a line joins the two flights that it's between" {
  tab = open_tab("/")
  line = tab.bounding_box(css(".stage > svg path[data-carrier=crew]"))
  (from, to) = (tab.bounding_box("Center flight 101"), tab.bounding_box("Center flight 302"))
  expect (line.x - (from.x + from.width / 2.0)).abs() < 3.0
  expect (line.x + line.width - (to.x + to.width / 2.0)).abs() < 3.0
}

// Flight 5 waits for its aircraft from 1, its crew from 2 and passengers from 4, all until 12:30.
fn three_way_tie() -> Day {
  Day {
    flights: [
      flight(1, "SFO-DEN", "06:00", "N1", "A"),
      flight(2, "BOS-DEN", "06:00", "N2", "B"),
      flight(3, "DEN-ORD", "08:00", "N2", "A"),
      flight(4, "ORD-DEN", "09:30", "N2", "A"),
      flight(5, "DEN-LAX", "11:00", "N1", "B"),
    ],
    aircraft: [Aircraft { ..aircraft("N1", "SFO"), turnaround: 210 }, aircraft("N2", "BOS")],
    crews: [Crew { name: "A", changeover: 30 }, Crew { name: "B", changeover: 210 }],
    connections: [Connection { ..held(4, 5), passengers: 10, transfer: 30 }],
    disruptions: [Disruption { ..fog(1, "08:00"), name: "Fog", flights: [1, 2] }],
  }
}

test "two long lines to one flight each show their own symbol" {
  tab = open_on(Scenario { day: three_way_tie() })
  center_on(tab, 5, from: :trail)
  wait(1s)
  expect tab.texts(css(".leaves dd")) == ["12:30"]
  [first, second, third] = [
    "1 delays 5 by aircraft",
    "2 delays 5 by crew",
    "4 delays 5 by passengers",
  ].map(label => tab.bounding_box(test_tabs.role(:img, label))) else panic("there are three")
  expect not first.overlaps(second) and not first.overlaps(third) and not second.overlaps(third)
}

test "no symbol is covered by another, or by a box, on days that are full of ties" {
  set_time_limit(120s)
  tab = open_tab("/")
  for seed in 1..=8 {
    day = tied_day(u32(seed))
    tab.resize(if seed % 2 == 0 { 360 } else { 1600 }, 800)
    store(tab, Scenario { day })
    for flight in day.flights.filter(it => it.number % 3 == 0) {
      center_on(tab, flight.number, from: :finder)
      wait(1s)
      boxes = tab.bounding_boxes(css(".trail .stop, .trail .cargo"))
      expect every later in 0..boxes.size {
        not boxes[..later].any(it => it.overlaps(boxes[later]))
      }
    }
  }
}

// Fog delays one shuttle all day.
fn shuttle_day(count: Int) -> Day {
  day_of(shuttle(1, count, "N1", "A"), disruptions: [fog(1, "07:00")])
}

fn is_in_sight(tab: BrowserTab, number: Int) -> Bool {
  (trail, box) = (tab.bounding_box(css(".trail")), tab.bounding_box("Center flight {number}"))
  trail.x <= box.x and box.x + box.width <= trail.x + trail.width
}

fn scroll_trail(tab: BrowserTab, pixels: F64) {
  tab.scroll_by(css(".trail"), pixels, 0.0)
  wait(1s)
}

test "the centered flight is in sight on a long trail, however wide the window is" {
  set_time_limit(120s)
  tab = open_on(Scenario { day: shuttle_day(10) })
  for width in [390, 1440, 2560, 3440] {
    tab.resize(width, 900)
    for number in [10, 9, 1] {
      center_on(tab, number, from: :finder)
      wait(1s)
      expect is_in_sight(tab, number)
    }
  }
}

test "a centered flight comes into sight after the trail has been scrolled by hand" {
  tab = open_tab("/")
  tab.resize(360, 740)
  center_on(tab, 101, from: :finder)
  wait(1s)
  scroll_trail(tab, 5000.0)
  expect not is_in_sight(tab, 101)
  center_on(tab, 201, from: :finder)
  wait(1s)
  expect is_in_sight(tab, 201)
}

test "however a flight is centered, even again, it comes into sight and can be scrolled away" {
  set_time_limit(120s)
  var rng = random.new(1), number = 1, times_lost = 0
  tab = open_on(Scenario { day: shuttle_day(12) })
  for _ in 0..24 {
    tab.resize([360, 800, 1200, 1920, 3440][rng.below(5)], 900)
    scroll_trail(tab, if number > 6 { -5000.0 } else { 5000.0 })
    if not is_in_sight(tab, number) { times_lost += 1 }

    if rng.below(3) > 0 { number = 1 + rng.below(12) }
    center_on(tab, number, from: [Picker.finder, :timeline, :trail][rng.below(3)])
    wait(1s)
    expect is_in_sight(tab, number)
  }

  expect times_lost > 12
}
