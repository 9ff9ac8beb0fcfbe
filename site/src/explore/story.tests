import ../rules/causes { origins }
import ../rules/day { Day }
import ../rules/fixtures { at, hub_day }

fn told(take day: Day, position: Size) -> List<Text> {
  forecast = Forecast.as_scheduled(day)
  roots(forecast, origins(forecast)[position], position).map(root => "{root.name}, {root.place}")
}

test "a city is only never visited if the flight neither leaves nor lands there" {
  var day = hub_day()
  expect told(day, 0) == ["Fog on 1, at its own gate"]
  expect told(day, 4) == ["Fog on 1, 2 flights back, in a city it never visits"]
  day.flights[4].to = "SFO"
  expect told(day, 4) == ["Fog on 1, 2 flights back"]
}

test "a tight schedule is named by its place" {
  var day = Day { ..hub_day(), disruptions: [] }
  day.flights[2].scheduled = at("07:10")
  expect told(day, 1) == ["Tight crew change before 3 in Denver, at its own gate"]
}
