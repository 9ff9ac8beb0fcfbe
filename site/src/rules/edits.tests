import ./faults
import ./fixtures/builders { aircraft, flight, held }
import ./fixtures/generated { random_day }
import ./fixtures/small_days { hub_day }
import ./forecast { Forecast }

fn delays(take day: Day) -> List<Int> {
  faults.check(day)
  Forecast.as_scheduled(day).legs.map(leg => leg.delay())
}

test "new names are carried everywhere, so they change no delay" {
  var day = hub_day(), moves: List<Move> = [:hold(1, 4, false), :swap(4, "A"), :swap(2, "B")]
  moves.append([:swap_crew(4, "Ames"), :swap_crew(2, "Cruz")])
  put_flight(
    edit day,
    edit moves,
    hub_day().flights[0],
    flight(10, "SFO-DEN", "06:00", "A", "Ames"),
  )
  put_flight(
    edit day,
    edit moves,
    hub_day().flights[3],
    flight(40, "DEN-DFW", "08:10", "C", "Cruz"),
  )
  put_aircraft(edit day, edit moves, hub_day().aircraft[0], aircraft("Z", "SFO"))
  put_crew(edit day, edit moves, hub_day().crews[0], Crew { name: "Zhao", changeover: 20 })
  expect day.connections == [held(10, 40)] and day.aircraft.size == 3 and day.crews.size == 3
  expect moves[..3] == [:hold(10, 40, false), :swap(40, "Z"), :swap(2, "B")]
  expect moves[3..] == [:swap_crew(40, "Zhao"), :swap_crew(2, "Cruz")]
  expect delays(day) == delays(hub_day())
}

test "a record that takes another's name is a fault, and doesn't replace it" {
  var day = hub_day(), moves = List<Move>()
  put_aircraft(edit day, edit moves, none, aircraft("A", "BOS"))
  expect faults.check(day) fails faults.Fault { reason: "The day already has aircraft A." }
}

test "any flight can be removed" (seed: u32) {
  day = random_day(seed)
  for each in day.flights {
    var smaller = copy day
    remove_flight(edit smaller, each.number)
    expect delays(smaller).size == day.flights.size - 1
  }
}

test "editing a connection changes no other, even one that shares a flight" (seed: u32) {
  day = random_day(seed)
  for index, connection in day.connections {
    var edited = copy day, expected = copy day
    expected.connections[index].passengers = 99
    put_connection(edit edited, connection, Connection { ..connection, passengers: 99 })
    expect edited == expected
  }
}
