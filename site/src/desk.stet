// What's on the controller's desk: the scenario, what follows from it, and the flight that's
// centered.
import ./rules/causes
import ./rules/scenario { Scenario }
import ./sample

pub var scenario = Scenario { day: sample.day() }

var chosen_number: Int = sample.evening_flight

pub live outcome = @scenario.play()
pub live forecast = @outcome.forecast
pub live origins = causes.origins(@forecast)

// The position of the centered flight. If the chosen one isn't in the day, the latest stands in.
pub live centered: Size? = @forecast.day.position_of(@chosen_number)
  else @forecast.day.position_of(try @forecast.legs.max_by(leg => leg.delay())?.flight.number)

pub fn center(number: Int) { @chosen_number = number }
