import ./clock
import ./fixtures/builders { at, flight, fog }
import ./fixtures/small_days { late_crew_day, with_reserve }
import ./forecast { Leg }
import ./scenario { Scenario }

// Each flight's crew and departure, in the order of their numbers. Crew A is in Denver from 10:00
// until 10:30, and B until 11:00.
fn swapped(take day: Day, number: Int, name: Str) -> List<Text> {
  forecast = Scenario { day }.play().forecast
  position = forecast.day.position_of(number) else panic("no such flight")
  other = forecast.day.find_crew(name) else panic("no such crew")
  after = swap_for(forecast, position, other)
  expect after.legs.all(it => it.flight.aircraft == forecast.leg(it.flight.number)?.flight.aircraft)
  after.legs
    .sorted_by(leg => leg.flight.number)
    .map(leg => "{leg.flight.crew} {clock.time(leg.departure)}")
}

test "each crew works the rest of the other's day, and needs its own time between flights" {
  var day = late_crew_day()
  expect swapped(day, 2, "B") == ["A 08:00", "B 09:00", "B 12:00", "A 11:00"]
  day.crews[1].changeover = 65
  expect swapped(day, 2, "B") == ["A 08:00", "B 09:00", "B 12:05", "A 11:00"]
}

test "a crew at another airport is refused, as are the flight's own and one that's nowhere" {
  var day = late_crew_day()
  day.crews.push(Crew { name: "C", changeover: 30 })
  expect swapped(day, 1, "B") fails :not_together(:crew)
  expect swapped(day, 2, "A") fails :same_worker(:crew)
  expect swapped(day, 2, "C") fails :not_together(:crew)
}

test "a crew that leaves before the other lands is refused" {
  var day = late_crew_day()
  day.flights[3].scheduled = at("09:59")
  expect swapped(day, 2, "B") fails :not_together(:crew)
  day.flights[3].scheduled = at("10:00")
  expect swapped(day, 2, "B") == ["A 08:00", "B 09:00", "B 12:00", "A 10:30"]
}

test "neither crew may land a traded flight after its end" {
  expect swapped(late_crew_day(b_ends: "14:00"), 2, "B")[2] == "B 12:00"
  expect swapped(late_crew_day(b_ends: "13:59"), 2, "B") fails :out_of_hours(
    Leg { flight: Flight { number: 3, crew: "B", .. }, .. },
    1,
  )
  expect swapped(late_crew_day(a_ends: "13:00"), 2, "B")[3] == "A 11:00"
  expect swapped(late_crew_day(a_ends: "12:59"), 2, "B") fails :out_of_hours(
    Leg { flight: Flight { number: 4, crew: "A", .. }, .. },
    1,
  )
}

test "a flight that's out of hours, but isn't traded, doesn't stop a swap" {
  day = with_reserve(late_crew_day(a_ends: "09:00"), "09:40")
  expect swapped(day, 2, "R") == ["A 08:00", "R 09:40", "R 12:10", "B 11:00"]
}

test "a reserve is at its base from its start" {
  expect swapped(with_reserve(late_crew_day(), "10:30"), 2, "R")[1] == "R 10:30"
  expect swapped(with_reserve(late_crew_day(), "10:31"), 2, "R") fails :not_together(:crew)
}

test "a flight's own crew can't be swapped before its start" {
  var day = late_crew_day()
  day.crews[1].start = at("10:30")
  expect swapped(day, 4, "A") == ["A 08:00", "B 10:30", "B 13:00", "A 11:00"]
  day.crews[1].start = at("10:31")
  expect swapped(day, 4, "A") fails :not_together(:crew)
}

test "crews that meet twice trade at the last meeting" {
  var day = late_crew_day()
  day.flights.append([
    flight(5, "DEN-SLC", "10:00", "N1", "B"),
    flight(6, "SLC-DEN", "10:01", "N1", "B"),
  ])
  day.disruptions.push(fog(2, "13:00"))
  expect swapped(day, 2, "B") == ["A 08:00", "B 13:30", "B 16:00", "A 11:00", "B 10:30", "B 12:00"]
}

test "a jump in one crew's day isn't handed to the other" {
  var day = late_crew_day()
  day.flights[2].from = "MSP"
  expect swapped(day, 2, "B") fails :jump(Flight { number: 3, crew: "B", .. }, some("ORD"))

  day = late_crew_day()
  (day.crews[1].base, day.flights[3].from) = ("DEN", "SEA")
  expect swapped(day, 2, "B") fails :jump(Flight { number: 4, crew: "A", .. }, some("DEN"))
}
