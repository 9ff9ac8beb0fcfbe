import ./rules/doubts
import ./rules/faults
import ./rules/forecast { Forecast }
import ./rules/hours { out_of_hours }
import ./rules/scenario { Scenario }

test "the sample's delays are the ones worked out by hand" {
  faults.check(day())
  late = Forecast.as_scheduled(day()).legs
    .filter(leg => leg.is_late())
    .sorted_by(leg => leg.flight.number)
  expect late.map(leg => "{leg.flight.number}+{leg.delay()}").join(" ")
    == "101+120 102+105 103+80 104+45 201+90 202+75 203+60 204+30 302+95 303+85 304+45 "
      + "404+75 405+65 406+55 504+10 703+55 803+90 804+75 805+35"
}

test "the sample's crews have 14 hours from their first flights, but for Amari and the reserve" {
  expect day().crews
      .map(it => "{it.name} {clock.time(it.start else 0)} {clock.time(it.end else 0)}")
    == [
      "Okafor 06:30 20:30", "Lindqvist 06:45 20:45", "Baptiste 08:15 22:15", "Tanaka 07:00 21:00",
      "Reyes 15:25 05:25+1", "Novak 15:30 05:30+1", "Haddad 07:30 21:30", "Whitfield 14:55 04:55+1",
      "Moreau 15:00 05:00+1", "Singh 08:00 22:00", "Castillo 15:30 05:30+1", "Amari 12:30 22:00",
      "Dunne 07:30 21:30", "Petrov 14:45 04:45+1", "Ito 20:00 04:00+1",
    ]
}

test "without its disruptions, the sample runs on time" {
  calm = Forecast.as_scheduled(Day { ..day(), disruptions: [] })
  expect calm.legs.all(leg => not leg.is_late()) and calm.missed().is_empty()
  expect doubts.find(calm.day) == [] and out_of_hours(calm).is_empty()
}

test "the leaking aircraft waits for its repair, though it's swapped onto another flight" {
  // With no fog, N71LK is in Dallas for flight 103 at 12:50.
  var changed = day()
  changed.disruptions.retain(it => it.kind != :fog)
  for edit aircraft in changed.aircraft { aircraft.seats = 160 }
  forecast = Scenario { day: changed, moves: [:swap(103, "N78LK")] }.play().forecast
  expect forecast.leg(103)?.flight.aircraft == "N78LK"
  expect forecast.leg(103)?.departure == at("13:20")
  expect forecast.leg(803)?.departure == at("12:25")
}
