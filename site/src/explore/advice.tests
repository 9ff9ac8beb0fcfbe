import test_tabs { css, open_tab }

with test_tabs

test "the advice reaches up the trail, and trying it does what it said" {
  tab = open_tab("/")
  expect tab.texts(css(".offer p")) == [
    "Swap N75LK onto flight 405",
    "405 would leave at 18:00.",
    "Release 404 from waiting for 303",
    "405 would leave at 18:00.",
  ]

  // Flights 404, 405, 406, 504 and 703 all go on time.
  saving = "Saves 260 min, misses 1 connection (23 passengers), brings 1 flight within hours"
  expect tab.texts(css(".offer .tradeoff")).last() == saving
  tab.click("Try: Release 404 from waiting for 303")
  expect tab.texts(css(".moves .tradeoff")) == [saving]
  expect tab.texts(css(".answer")) == ["It leaves on time. Nothing holds it up."]
  expect tab.count(css(".advice")) == 0
  expect tab.is_visible(
    "Release 404 from waiting for 303. Saves 260 min, misses 1 connection (23 passengers) "
      + "and brings 1 flight within hours."
  )
}

test "nothing helps a flight that's in the fog itself" {
  tab = open_tab("/")
  tab.click("Center flight 101")
  expect tab.is_visible("No single swap or release on its trail would help it.")
}
