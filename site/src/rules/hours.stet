// Flights that land after their crews' ends. They still fly as forecast.
import ./day { FlightNumber }
import ./forecast { Forecast, Leg }

pub spec fn is_out_of_hours(forecast: Forecast, leg: Leg) -> Bool {
  any crew in forecast.day.crews {
    crew.name == leg.flight.crew
      and crew.end is some(end)
      and leg.departure + leg.flight.duration > end
  }
}

// The minutes by which a flight is out of hours, if it is.
pub fn minutes_over(forecast: Forecast, leg: Leg) -> Int? {
  claim (result is not none) == is_out_of_hours(forecast, leg)
  claim every crew in forecast.day.crews {
    if crew.name == leg.flight.crew and result is some(minutes) {
      crew.end is some(end) and end + minutes == leg.departure + leg.flight.duration
    }
  }

  end = try forecast.day.find_crew(leg.flight.crew)?.end
  if leg.arrival() > end { leg.arrival() - end } else { none }
}

// The flights that are out of hours, in working order.
pub fn out_of_hours(forecast: Forecast) -> List<FlightNumber> {
  claim result.all_distinct(number => number)
  claim every number: FlightNumber { result.has(number) == has_out_of_hours(forecast, number) }

  forecast.legs.filter(leg => minutes_over(forecast, leg) is not none).map(leg => leg.flight.number)
}

pub spec fn has_out_of_hours(forecast: Forecast, number: Int) -> Bool {
  any leg in forecast.legs {
    leg.flight.number == number and is_out_of_hours(forecast, leg)
  }
}
