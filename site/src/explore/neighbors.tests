import ../rules/fixtures/generated { odd_day }

test "the rows that say missed are the connections that the scoreboard counts" (seed: u32) {
  forecast = Forecast.as_scheduled(odd_day(seed))
  for at, flight in forecast.day.flights {
    missed = into(forecast, at).filter(row => row.standing is :missed(_))
    expect missed.filter_map(row => row.connection(forecast))
      == forecast.missed().filter(it => it.outbound == flight.number)
  }
}
