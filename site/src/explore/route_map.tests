import test_tabs { css, open_tab }
import ../sample

with test_tabs

test "the map picks out the trail, and the city where it began" {
  tab = open_tab("/")
  expect tab.texts(css(".pin text")) == ["BOS", "DCA", "DEN", "JFK", "MSP", "ORD", "SFO", "YUL"]
  expect tab.texts(css(".pin.struck text")) == ["SFO"]
  expect tab.count(css(".route")) == 37 and tab.count(css(".route.late")) == 19 - 7
  expect tab.count(css(".route.before")) == 4 and tab.count(css(".route.after")) == 2
  expect tab.attribute(css(".route.centered"), "data-flight") == "405"
}

test "a route runs between its two airports" {
  tab = open_tab("/")
  spots = geography.chart(sample.day()).spots
  (new_york, boston) = (spots["JFK"], spots["BOS"])
  expect boston.x > new_york.x and boston.y < new_york.y
  path = tab.attribute(css(".route.centered"), "d") else ""
  numbers = path[1..].split(' ').list().filter_map(word => word.to_float())
  expect (numbers[0] - new_york.x).abs() < 0.01 and (numbers[1] - new_york.y).abs() < 0.01
  expect (numbers[3] - boston.x).abs() < 0.01 and (numbers[4] - boston.y).abs() < 0.01
}
