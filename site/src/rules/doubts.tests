import ./fixtures { hub_day }

test "an aircraft or a crew that would have to jump is pointed out" {
  var day = hub_day()
  expect find(day) == []
  day.aircraft[1].base = "LAX"
  day.flights[4].from = "MSP"
  expect find(day) == [
    "A is at ORD, but its flight 5 leaves from MSP.",
    "B is at LAX, but its flight 3 leaves from DEN.",
    "Crew Bell is at ORD, but its flight 5 leaves from MSP.",
  ]
}

test "so is an aircraft that doesn't suit its own flight" {
  var day = hub_day()
  day.aircraft[1].seats = 99
  day.aircraft[2].range = 59
  expect find(day) == [
    "B has 99 seats, and flight 3 has 100 passengers.",
    "C can fly for 59 min, and flight 4 takes 60.",
  ]
}
