import json
import test_tabs { BrowserTab, css, open_blank_tab, open_tab, role }
import ./rules/day { Aircraft, Connection, Crew, Day, Disruption, Flight, Grounding }
import ./rules/fixtures { at, hub_day, odd_day }
import ./rules/scenario { Scenario }
import ./sample
import ./steps { open_on, store, store_text, stored_text, totals }

with test_tabs

test "the brackets walk the trail, and stop at its ends" {
  tab = open_tab("/")
  var seen = List<Text>()
  for key in ["]", "]", "[", "[", "[", "[", "[", "["] {
    tab.press(key)
    seen.append(tab.texts(css(".eyebrow b")))
  }

  expect seen == [703, 703, 405, 404, 303, 302, 101, 101].map(number => "Flight {number}")
}

test "a flight is found by its cities, from either screen" {
  tab = open_tab("/")
  tab.click("Edit the day")
  tab.press("/")
  expect tab.is_focused("Find a flight")
  tab.type("Find a flight", "phoenix denver")
  expect tab.texts(role(:option)) == ["204 Denver to Phoenix +30", "301 Phoenix to Denver"]
  tab.press("enter")
  expect tab.texts(css(".eyebrow b")) == ["Flight 204"] and tab.value("Find a flight") == ""
}

test "a flight's number finds that flight first, though another's tail has it too" {
  var day = sample.day()
  day.flights[4].number = 5
  day.flights[36].number = 71
  tab = open_on(Scenario { day })
  tab.type("Find a flight", "71")
  expect tab.texts(css("[role=option] b")) == ["71", "5", "101", "102", "103", "104"]
  tab.press("enter")
  expect tab.texts(css(".eyebrow b")) == ["Flight 71"]
}

test "every flight is found by its number, whatever digits the other names have" {
  digits = List.filled_by(20, it => "{it}").join("")
  var day = odd_day(1)
  for edit each in day.aircraft { each.tail = "{each.tail}{digits}" }
  for edit each in day.flights { each.aircraft = "{each.aircraft}{digits}" }
  for edit each in day.disruptions {
    if edit each.grounding is some(held) { held.tail = "{held.tail}{digits}" }
  }

  tab = open_on(Scenario { day })
  for flight in day.flights {
    tab.type("Find a flight", " {flight.number} ")
    tab.press("enter")
    expect tab.texts(css(".eyebrow b")) == ["Flight {flight.number}"]
  }
}

test "the keys undo and redo, and the help lists them" {
  tab = open_tab("/")
  tab.click("Try: Swap N75LK onto flight 405")
  tab.press("control+z")
  expect tab.count(css(".moves li")) == 0
  tab.press("control+shift+z")
  expect tab.count(css(".moves li")) == 1
  tab.press("?")
  expect tab.is_visible("How it works") and tab.is_visible("Redo")
}

test "when the centered flight is removed, the latest one stands in" {
  tab = open_tab("/")
  tab.click("Edit the day")
  tab.click("Remove flight 405")
  tab.click("Explore")
  expect tab.texts(css(".eyebrow b")) == ["Flight 101"]
}

test "on a day of one's own, the flight that's being helped stays centered" {
  var day = hub_day()
  day.flights[1].scheduled = at("07:20")
  tab = open_on(Scenario { day })
  expect tab.texts(css(".eyebrow b")) == ["Flight 2"]
  tab.click("Try: Swap B onto flight 2")
  expect tab.texts(css(".eyebrow b")) == ["Flight 2"]
}

test "no move, slide or Undo changes which flight is centered" {
  set_time_limit(120s)
  for seed in 1..=8 {
    day = odd_day(u32(seed))
    tab = open_tab("/", browser: "for day {seed}")
    store(tab, Scenario { day })
    centered = tab.texts(css(".eyebrow b"))
    always(
      () => tab.texts(css(".eyebrow b")) == centered,
      () => {
        if tab.count(css(".offer")) > 0 { tab.click(css(".offer:first-child button")) }
        for disruption in day.disruptions {
          slider = "When {disruption.name} ends"
          tab.type(slider, tab.attribute(slider, "min") else panic("a slider has a least value"))
        }

        while not tab.is_disabled("Undo") { tab.click("Undo") }
      },
    )

    tab.close()
  }
}

test "a saved day that can't be read is offered as a download, and again after a reload" {
  tab = open_blank_tab()
  store_text(tab, "not a day")
  for _ in 0..2 {
    tab.visit("/")
    expect tab.is_visible("The saved day couldn't be read.")
    tab.click("Download its text")
  }

  expect tab.downloads().map(it => it.text()) == ["not a day", "not a day"]
}

test "any text that can't be read stays on offer in every tab, whatever is saved afterward" {
  set_time_limit(120s)
  whole = json.encode(Scenario { day: hub_day() })
  (first, second) = (open_tab("/"), open_tab("/"))
  for index, text in [
    "",
    "null",
    " “Nebel”\r\n",
    whole[..100],
    whole.replace("SFO", "sfo")[..],
    whole.replace(`"tail":"A"`, `"tail":"Z"`)[..],
  ] {
    store_text(first, text)
    expect_offer(first, text)
    first.reload()
    expect stored_text(first) == text
    first.click("Try: Swap N75LK onto flight 405")
    expect_offer(first, text)
    expect_offer(second, text)
    first.reload()
    expect_offer(first, text)
    expect first.count(css(".unread")) == index + 1
  }
}

test "discarding that text asks first, and keeps what's on the desk, saved over it or not" {
  for is_saved_over in [false, true] {
    tab = open_tab("/", browser: "{is_saved_over}")
    if is_saved_over { store_text(tab, "not a day") }
    tab.click("Try: Swap N75LK onto flight 405")
    if not is_saved_over { store_text(tab, "not a day") }
    tab.click("Discard it…")
    tab.click("Cancel")
    expect_offer(tab, "not a day")
    tab.click("Discard it…")
    tab.click("Discard")
    expect tab.count(css(".unread")) == 0
    tab.reload()
    expect tab.count(css(".unread")) == 0 and tab.count(css(".moves li")) == 1
  }
}

// The newest text is offered last.
fn expect_offer(tab: BrowserTab, text: Str) {
  expect tab.is_visible("The saved day couldn't be read.")
  tab.click(css(".unread:not(:has(+ .unread)) button", text: "Download its text"))
  expect tab.downloads().last()?.text() == text
}

test "both screens fit a phone" {
  tab = open_tab("/")
  tab.resize(360, 740)
  expect not tab.overflows_horizontally(css("html"))
  tab.click("Edit the day")
  expect not tab.overflows_horizontally(css("html"))
}

test "nothing that a person presses or types breaks the page" {
  set_time_limit(120s)
  open_tab("/").run_random_steps(150)
}

// Ten copies of the sample's airline, all in the same fog, and each with its own oil leak.
fn large_day() -> Day {
  var day = Day.empty()
  one = sample.day()
  (fog, leak) = (one.disruptions[0], one.disruptions[1])
  day.disruptions = [Disruption { ..fog, flights: [] }]
  for fleet in 0..10 {
    shift = 1000 * fleet
    for it in one.aircraft {
      day.aircraft.push(Aircraft { ..it, tail: "{it.tail}{fleet}" })
    }

    for it in one.crews { day.crews.push(Crew { ..it, name: "{it.name}{fleet}" }) }
    for it in one.flights {
      (aircraft, crew) = ("{it.aircraft}{fleet}", "{it.crew}{fleet}")
      day.flights.push(Flight { ..it, number: it.number + shift, aircraft, crew })
    }

    for it in one.connections {
      day.connections.push(Connection {
        ..it,
        inbound: it.inbound + shift,
        outbound: it.outbound + shift,
      })
    }

    for number in fog.flights { day.disruptions[0].flights.push(number + shift) }
    grounding = leak.grounding.map(it => Grounding { ..it, tail: "{it.tail}{fleet}" })
    day.disruptions.push(Disruption { ..leak, name: "Oil leak {fleet}", grounding })
  }

  day
}

test "a day of 370 flights can be explored, and its moves kept" {
  set_time_limit(120s)
  tab = open_on(Scenario { day: large_day() })
  expect totals(tab) == ["12,900", "190", "10", "10"]
  tab.click("Try: Swap N75LK0 onto flight 405")
  expect totals(tab).first() == "12,725 was 12,900"
  tab.click("Keep these moves")
  expect totals(tab).first() == "12,725"
}
