import test_tabs { css, open_tab }

with test_tabs

test "the first screen explains the evening flight" {
  tab = open_tab("/")
  expect tab.texts(css(".headline h2")) == ["New York to Boston"]
  expect tab.texts(css(".board dd")) == ["18:00", "19:05", "20:20"]
  expect tab.texts(css(".answer")) == [
    "65 minutes late because of Fog in San Francisco, 4 flights back, in a city it never visits. "
      + "It goes on to delay 2 more flights, with 171 passengers.",
  ]
}
