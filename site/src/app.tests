import test_tabs { css, open_tab }
import ./rules/day { Aircraft, Connection, Crew, Day, Disruption, Flight, Grounding }
import ./rules/scenario { Scenario }
import ./sample
import ./steps { center_on, open_on, totals }

with test_tabs

test "the example in README.md runs as it's shown" {
  tab = open_tab("/")
  expect tab.has_text(
    css(".answer"),
    "65 minutes late because of Fog in San Francisco, 4 flights back, in a city it never visits.",
  )

  expect tab.is_visible("What 405 is waiting for")
  for flight in [
    "404 from Chicago",
    "303 from Minneapolis",
    "302 from Denver",
    "101 from San Francisco",
  ] {
    tab.click(css(".waiting-for .holding button", text: flight))
  }

  expect tab.texts(css(".waiting-for .holding .what")) == ["Fog in San Francisco"]
  center_on(tab, 405, from: :trail)
  move = "Swap N75LK onto flight 405"
  price = "Saves 175 min, misses 1 connection (4 passengers), brings 1 flight within hours"
  expect tab.texts(css(".advice h3, .offer:first-child :is(b, .tradeoff)"))
    == ["To get 405 away sooner", move, price]

  tab.click("Try: {move}")
  expect tab.texts(css(".leaves dd")) == ["18:00"] and totals(tab).first() == "1,115 was 1,290"
  expect tab.texts(css(".moves :is(h3, p, .tradeoff)")) == ["You're trying", move, price]

  tab.click("Keep these moves")
  expect totals(tab).first() == "1,115" and tab.count(css(".moves")) == 0
  tab.click("Undo")
  expect tab.texts(css(".moves p")) == [move]
}

test "the brackets walk the trail, and stop at its ends" {
  tab = open_tab("/")
  var seen = List<Text>()
  for key in ["]", "]", "[", "[", "[", "[", "[", "["] {
    tab.press(key)
    seen.append(tab.texts(css(".eyebrow b")))
  }

  expect seen == [703, 703, 405, 404, 303, 302, 101, 101].map(number => "Flight {number}")
}

test "the keys undo and redo, and the help lists them" {
  tab = open_tab("/")
  tab.click("Try: Swap N75LK onto flight 405")
  tab.press("control+z")
  expect tab.count(css(".moves li")) == 0
  tab.press("control+shift+z")
  expect tab.count(css(".moves li")) == 1
  tab.press("?")
  expect tab.is_visible("How it works") and tab.is_visible("Redo")
}

test "both screens fit a phone" {
  tab = open_tab("/")
  tab.resize(360, 740)
  expect not tab.overflows_horizontally(css("html"))
  tab.click("Edit the day")
  expect not tab.overflows_horizontally(css("html"))
}

test "nothing that a person presses or types breaks the page" {
  set_time_limit(120s)
  open_tab("/").run_random_steps(150)
}

// Ten copies of the sample's airline, all in the same fog, and each with its own oil leak.
fn large_day() -> Day {
  var day = Day.empty()
  one = sample.day()
  (fog, leak) = (one.disruptions[0], one.disruptions[1])
  day.disruptions = [Disruption { ..fog, flights: [] }]
  for fleet in 0..10 {
    shift = 1000 * fleet
    for it in one.aircraft {
      day.aircraft.push(Aircraft { ..it, tail: "{it.tail}{fleet}" })
    }

    for it in one.crews { day.crews.push(Crew { ..it, name: "{it.name}{fleet}" }) }
    for it in one.flights {
      (aircraft, crew) = ("{it.aircraft}{fleet}", "{it.crew}{fleet}")
      day.flights.push(Flight { ..it, number: it.number + shift, aircraft, crew })
    }

    for it in one.connections {
      day.connections.push(Connection {
        ..it,
        inbound: it.inbound + shift,
        outbound: it.outbound + shift,
      })
    }

    for number in fog.flights { day.disruptions[0].flights.push(number + shift) }
    grounding = leak.grounding.map(it => Grounding { ..it, tail: "{it.tail}{fleet}" })
    day.disruptions.push(Disruption { ..leak, name: "Oil leak {fleet}", grounding })
  }

  day
}

test "a day of 370 flights can be explored, and its moves kept" {
  set_time_limit(120s)
  tab = open_on(Scenario { day: large_day() })
  expect totals(tab) == ["12,900", "190", "10", "10"]
  tab.click("Try: Swap N75LK0 onto flight 405")
  expect totals(tab).first() == "12,725 was 12,900"
  tab.click("Keep these moves")
  expect totals(tab).first() == "12,725"
}
