import ./day { Crew }
import ./fixtures/builders { at }
import ./fixtures/generated { odd_day }
import ./fixtures/small_days { hub_day }
import ./model { Model }

test "an aircraft or a crew that would have to jump is pointed out" {
  var day = hub_day()
  expect find(day) == []
  day.aircraft[1].base = "LAX"
  day.flights[4].from = "MSP"
  expect find(day) == [
    "A is at ORD, but its flight 5 leaves from MSP.",
    "B is at LAX, but its flight 3 leaves from DEN.",
    "Crew Bell is at ORD, but its flight 5 leaves from MSP.",
  ]
}

test "a crew whose base isn't where its first flight leaves is pointed out, but a reserve isn't" {
  var day = hub_day()
  (day.crews[0].base, day.crews[1].base) = ("SFO", "LAX")
  day.crews.push(Crew { name: "Ito", changeover: 20, base: "BOS" })
  expect find(day) == ["Crew Bell is at LAX, but its flight 2 leaves from DEN."]
}

test "an aircraft that doesn't suit its own flight is pointed out" {
  var day = hub_day()
  day.aircraft[1].seats = 99
  day.aircraft[2].range = 59
  expect find(day) == [
    "B has 99 seats, and flight 3 has 100 passengers.",
    "C can fly for 59 min, and flight 4 takes 60.",
  ]
}

test "a connection that's larger than either of its flights is pointed out" {
  var day = hub_day()
  day.connections[0].passengers = 100
  expect find(day) == []
  day.flights[0].passengers = 99
  expect find(day) == ["The connection from 1 to 4 has 100 passengers, but 1 has only 99."]
  day.flights[3].passengers = 98
  expect find(day) == ["The connection from 1 to 4 has 100 passengers, but 4 has only 98."]
}

test "a connection that's due out before it's due in is pointed out, but a tight one isn't" {
  var day = hub_day()
  day.flights[3].scheduled = at("07:00")
  expect find(day) == []
  day.flights[3].scheduled = at("06:59")
  expect find(day)
    == ["The connection from 1 to 4 is due out at 06:59, before 1 is due in at 07:00."]
}

test "each jump and each misfit in an awkward day gets one warning" (seed: u32) {
  model = Model.of(odd_day(seed), [])
  (day, found) = (model.day, find(model.day))
  for at, flight in day.flights {
    plane = day.aircraft.first_where(it => it.tail == flight.aircraft) else panic("no aircraft")
    plane_at = day.flights[..at].last_where(it => it.aircraft == plane.tail)?.to else plane.base
    crew_at = day.flights[..at].last_where(it => it.crew == flight.crew)?.to
      else day.find_crew(flight.crew)?.base
      else flight.from
    misfits = flight.passengers > plane.seats or flight.duration > plane.range
    expect found.count(it => it.contains("flight {flight.number} "))
      == [plane_at != flight.from, crew_at != flight.from, misfits].count(it => it)
  }
}
