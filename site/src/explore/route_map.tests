import test_tabs { css, open_tab }

with test_tabs

test "the map picks out the trail, and the city where it began" {
  tab = open_tab("/")
  expect tab.texts(css(".pin text")) == ["BOS", "DCA", "DEN", "JFK", "MSP", "ORD", "SFO", "YUL"]
  expect tab.texts(css(".pin.struck text")) == ["SFO"]
  expect tab.count(css(".route")) == 37 and tab.count(css(".route.late")) == 19 - 7
  expect tab.count(css(".route.before")) == 4 and tab.count(css(".route.after")) == 2
  expect tab.attribute(css(".route.centered"), "data-flight") == "405"
}
