import test_tabs { BrowserTab, css, open_tab }
import ../rules/day { Day, Flight }
import ../rules/fixtures/builders { at, day_of, fog, repair, shuttle }
import ../rules/fixtures/small_days { hub_day, small_day }
import ../rules/scenario { Scenario }
import ../steps { center_on, open_on, store }

with test_tabs

const fog_slider = "When Fog in San Francisco ends"

test "each cause counts flight 204, where they tie, but neither alone can save its 30 minutes" {
  tab = open_tab("/")
  expect tab.texts(css(".reach")) == [
    "Delays 16 flights at 10 airports. Without it, the day saves 1,060 min.",
    "Delays 4 flights at 3 airports. Without it, the day saves 200 min.",
  ]
}

test "a flight with tied origins names them both" {
  tab = open_tab("/")
  tab.click("Follow Oil leak in Dallas")
  center_on(tab, 204, from: :trail)
  expect tab.texts(css(".answer mark")) == ["Fog in San Francisco", "Oil leak in Dallas"]
  expect tab.texts(css(".trail .origin")) == ["Fog in San Francisco", "Oil leak in Dallas"]
}

test "lifting the fog sooner reaches the evening flight, and one Undo takes back the whole slide" {
  tab = open_tab("/")
  tab.type(fog_slider, "480")
  expect tab.texts(css(".board dd")) == ["18:00", "18:35", "19:50"]
  tab.type(fog_slider, "445")
  expect tab.texts(css(".board dd")) == ["18:00", "18:00", "19:15"]
  tab.type(fog_slider, "390")
  expect tab.texts(css(".reach")).first() == "Delays nothing."
  tab.click("Undo")
  expect tab.value(fog_slider) == "510" and tab.is_disabled("Undo")
}

test "a swap is struck out while the fog keeps the two aircraft apart" {
  tab = open_tab("/")
  tab.click("Follow Oil leak in Dallas")
  center_on(tab, 804, from: :trail)
  tab.click("Swap aircraft…")

  // N78LK is in Denver from 15:20 to 16:00, and N72LK from 15:15.
  tab.click("Swap with N72LK")
  tab.type(fog_slider, "560")
  expect tab.texts(css(".lapsed small"))
    == ["No longer possible. The two aircraft aren't on the ground there together."]
  expect tab.has_text(css(".eyebrow"), "N78LK")
  tab.type(fog_slider, "555")
  expect tab.count(css(".lapsed")) == 0 and tab.has_text(css(".eyebrow"), "N72LK")
}

test "a slider that began beyond its usual span keeps its scale" {
  tab = open_tab("/")
  tab.click("Edit the day")
  tab.click("Disruptions 2")
  tab.click("Edit “Fog in San Francisco”")
  tab.type("Until", "20:00")
  tab.click("Save")
  tab.click("Explore")
  tab.type(fog_slider, "900")
  expect tab.attribute(fog_slider, "max") == "1200"
}

test "a slider crosses midnight, and goes as far as the last minute of tomorrow" {
  var day = Day { ..hub_day(), disruptions: [fog(5, "23:00"), fog(4, "23:00")] }
  (day.flights[4].scheduled, day.disruptions[1].until) = (at("20:00"), 2879)
  tab = open_on(Scenario { day })
  tab.type("When Fog on 5 ends", "1470")
  tab.click("Follow Fog on 5")
  expect tab.texts(css(".board dd")) == ["20:00", "00:30+1", "01:30+1"]
  expect tab.texts(css(".end b")) == ["00:30+1", "23:59+1"]
  expect tab.attribute("When Fog on 4 ends", "max") == "2879"
}

test "the day without a disruption has no swap that only the disruption allows" {
  // Aircraft C only meets A because of the second fog. Without it, C is gone by 07:55.
  var day = Day { ..hub_day(), connections: [] }
  day.flights[3].scheduled = at("07:55")
  day.disruptions.push(fog(4, "08:40"))
  tab = open_on(Scenario { day, moves: [:swap(2, "C")] })
  expect tab.texts(css(".totals dd b")).first() == "135"
  expect tab.texts(css(".reach")).last()
    == "Delays 1 flight at 1 airport. Without it, the day loses 35 min. "
      + "A swap that you're trying depends on it."

  tab.type("When Fog on 4 ends", "475")
  expect tab.texts(css(".totals dd b")).first() == "170"
}

test "a leak is shown with its tail and its start, and is a link of each later flight" {
  tab = open_tab("/")
  tab.click("Follow Oil leak in Dallas")
  expect tab.texts(css(".holds")) == ["Holds N78LK from 10:35"]
  expect tab.attribute(css(".trail .origin"), "data-tip") == "Holds N78LK from 10:35"
  for (number, standing) in [(803, "Cause"), (804, "160 min to spare")] {
    center_on(tab, number, from: :trail)
    expect tab.texts(css(".waiting-for [data-carrier=origin] small"))
      == ["Holds N78LK from 10:35", standing]
  }

  center_on(tab, 802)
  expect tab.count(css(".waiting-for [data-carrier=origin]")) == 0
}

test "a leak's slider keeps its end after its start" {
  tab = open_tab("/")
  for (start, until, least) in [
    ("07:00", "13:00", "425"), ("07:04", "13:00", "425"), ("07:01", "07:02", "422"),
  ] {
    day = small_day([repair("N3", start, until)])
    store(tab, Scenario { day })
    expect tab.attribute("When Oil leak ends", "min") == least
    tab.type("When Oil leak ends", least)
    expect tab.value("When Oil leak ends") == least
  }
}

test "a fog that keeps a flight until a leak starts is no cause, but has its cost" {
  day = small_day([fog(1, "09:00"), repair("N1", "09:00", "13:00")])
  tab = open_on(Scenario { day })
  expect tab.texts(css(".reach")) == [
    "Delays nothing directly. Without it, the day saves 450 min.",
    "Delays 2 flights at 2 airports. Without it, the day saves 480 min.",
  ]
}

// Crew number n starts late, and so delays as many flights as `counts` gives it.
fn late_starters(counts: [Int]) -> Day {
  var flights = List<Flight>()
  for index, count in counts {
    flights.append(shuttle(10 * index + 1, count, "N{index}", "C{index}"))
  }

  var day = day_of(flights, disruptions: [fog(1, "05:00")])
  for edit crew in day.crews { crew.start = at("06:30") }
  day
}

test "the disruptions and the five widest other causes show, and the rest are folded away" {
  tab = open_on(Scenario { day: late_starters([1, 4, 2, 7, 3, 6, 5]) })
  first = ["Fog on 1"] + [3, 5, 6, 1, 4].map(it => "Crew C{it}'s start at 06:30")
  expect tab.texts(css(".cause .name")) == first
  tab.click("2 more causes")
  expect tab.texts(css(".cause .name")) == first + [2, 0].map(it => "Crew C{it}'s start at 06:30")

  store(tab, Scenario { day: late_starters([1, 1, 1, 1, 1]) })
  expect tab.count(css(".cause")) == 6 and tab.count(css(".origins summary")) == 0
}

// How far the fog's slider is from the top of its column, however the page is scrolled.
fn slider_depth(tab: BrowserTab) -> F64 {
  tab.bounding_box(fog_slider).y - tab.bounding_box(css(".map")).y
}

test "the totals are above the causes, and a slider stays put as it changes them" {
  tab = open_tab("/")
  tab.click("Try: Swap crew Lindqvist onto flight 302")
  for width in [1440, 1160] {
    tab.resize(width, 1400)
    depth = slider_depth(tab)
    expect tab.bounding_box(css(".totals")).y < tab.bounding_box(css(".origins")).y
    for end in ["390", "750", "510"] {
      tab.type(fog_slider, end)
      expect slider_depth(tab) == depth
    }
  }
}
