// Which flight is centered, as the day and the moves change.
import test_tabs { css, open_tab }
import ./rules/fixtures/builders { at }
import ./rules/fixtures/generated { odd_day }
import ./rules/fixtures/small_days { hub_day }
import ./steps { open_on, store }

with test_tabs

test "when the centered flight is removed, the latest one stands in" {
  tab = open_tab("/")
  tab.click("Edit the day")
  tab.click("Remove flight 405")
  tab.click("Explore")
  expect tab.texts(css(".eyebrow b")) == ["Flight 101"]
}

test "on a day of one's own, the flight that's being helped stays centered" {
  var day = hub_day()
  day.flights[1].scheduled = at("07:20")
  tab = open_on(Scenario { day })
  expect tab.texts(css(".eyebrow b")) == ["Flight 2"]
  tab.click("Try: Swap B onto flight 2")
  expect tab.texts(css(".eyebrow b")) == ["Flight 2"]
}

test "no move, slide or Undo changes which flight is centered" {
  set_time_limit(120s)
  for seed in 1..=8 {
    day = odd_day(u32(seed))
    tab = open_tab("/", browser: "for day {seed}")
    store(tab, Scenario { day })
    at_first = tab.texts(css(".eyebrow b"))
    always(
      () => tab.texts(css(".eyebrow b")) == at_first,
      () => {
        if tab.count(css(".offer")) > 0 { tab.click(css(".offer:first-child button")) }
        for disruption in day.disruptions {
          slider = "When {disruption.name} ends"
          tab.type(slider, tab.attribute(slider, "min") else panic("a slider has a least value"))
        }

        while not tab.is_disabled("Undo") { tab.click("Undo") }
      },
    )

    tab.close()
  }
}
