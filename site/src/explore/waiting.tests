import test_tabs { css, open_tab }

with test_tabs

test "each link shows its sum, and only the latest is the cause" {
  tab = open_tab("/")
  expect tab.texts(css(".waiting-for .what")) == [
    "Aircraft N74LK on 404 from Chicago",
    "Crew Moreau on 503 from Atlanta",
    "4 passengers on 404 from Chicago",
  ]
  expect tab.texts(css(".waiting-for .working")) == [
    "Lands 18:30 + 35 min turnaround",
    "Lands 17:15 + 35 min crew change",
    "Lands 18:30 + 25 min, not held",
  ]
  expect tab.texts(css(".waiting-for .ready")) == ["19:05", "17:50", "18:55"]
  expect tab.texts(css(".waiting-for .standing")) == ["Cause", "75 min to spare", "10 min to spare"]
}

test "following each cause back leads to the fog" {
  tab = open_tab("/")
  for flight in [
    "404 from Chicago",
    "303 from Minneapolis",
    "302 from Denver",
    "101 from San Francisco",
  ] {
    tab.click(css(".waiting-for .holding button", text: flight))
  }

  expect tab.texts(css(".waiting-for .what")) == ["Fog in San Francisco"]
  expect tab.texts(css(".board dd")) == ["06:30", "08:30", "11:00"]
}

test "moving forward shows a tie, and then the end of the line" {
  tab = open_tab("/")
  expect tab.texts(css(".waiting-on .standing")) == ["Tied cause", "Tied cause", "Cause"]
  tab.click(css(".waiting-on [data-carrier=crew] button", text: "406 to Washington"))
  expect tab.texts(css(".waiting-for .standing")) == ["Tied cause", "Tied cause"]
  expect tab.is_visible("Nobody. Its aircraft, its crew and its passengers all finish here.")
}

test "passengers who aren't waited for are shown missing their flight" {
  tab = open_tab("/")
  tab.click(css(".waiting-for .holding button", text: "404 from Chicago"))
  tab.click(css(".waiting-for .holding button", text: "303 from Minneapolis"))
  expect tab.texts(css(".waiting-on .standing")) == ["Cause", "Cause", "Missed by 70 min"]
}
