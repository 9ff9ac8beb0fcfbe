// Where things go on the map.
import ../airports
import ../rules/day { Airport, Day }

pub const width = 360.0
const land_height = 224.0

// Airports that the page doesn't know stand in rows below the land.
const strays_in_row = 8
const stray_row_height = 26.0

pub data Spot { x: F64, y: F64 }

// A rough outline of the contiguous United States, as latitudes and longitudes.
const border: List<(F64, F64)> = [
  (49.0, -122.8), (49.0, -116.0), (49.0, -109.0), (49.0, -102.0), (49.0, -95.2), (48.0, -89.6),
  (46.7, -92.1), (46.6, -90.4), (47.4, -88.0), (46.5, -87.3), (46.5, -84.4), (45.8, -84.8),
  (45.7, -87.0), (43.0, -87.9), (41.7, -87.3), (42.6, -86.2), (44.6, -86.2), (45.7, -84.6),
  (45.0, -83.3), (43.7, -83.8), (44.0, -82.8), (43.0, -82.4), (41.7, -83.4), (41.5, -81.7),
  (42.8, -78.9), (43.3, -79.0), (43.4, -76.4), (45.0, -74.8), (45.0, -71.5), (47.4, -69.2),
  (47.1, -67.8), (44.8, -67.0), (43.7, -70.2), (42.4, -70.9), (41.7, -70.0), (41.2, -72.9),
  (40.5, -74.0), (39.0, -74.8), (37.0, -76.0), (35.3, -75.5), (33.9, -78.0), (32.0, -80.9),
  (30.5, -81.4), (26.8, -80.0), (25.2, -80.4), (26.0, -81.7), (27.9, -82.8), (29.1, -82.9),
  (30.1, -84.0), (29.7, -85.3), (30.4, -86.6), (30.3, -89.3), (29.1, -89.2), (29.2, -91.0),
  (29.7, -93.8), (27.9, -97.1), (25.9, -97.3), (26.4, -99.1), (29.8, -101.4), (29.0, -103.2),
  (31.8, -106.5), (31.3, -108.2), (31.3, -111.1), (32.6, -114.8), (32.5, -117.1), (33.9, -118.5),
  (34.6, -120.6), (37.7, -122.5), (40.4, -124.4), (43.0, -124.5), (46.3, -124.0), (48.4, -124.7),
  (48.1, -122.7),
]

// A conic projection, in which meridians lean toward the pole as they do in an atlas.
fn project(latitude: F64, longitude: F64) -> Spot {
  radians_per_degree = 0.01745
  angle = (longitude + 96.0) * 0.6 * radians_per_degree
  radius = (114.0 - latitude) * 7.3
  Spot { x: width / 2.0 + radius * angle.sin(), y: radius * angle.cos() - 436.0 }
}

pub fn outline() -> Text {
  border
    .map(((latitude, longitude)) => project(latitude, longitude))
    .map(spot => "{spot.x.to_fixed(1)},{spot.y.to_fixed(1)}")
    .join(" ")
}

pub data Chart { spots: Map<Airport, Spot>, height: F64 }

pub fn chart(day: Day) -> Chart {
  var spots = Map<Airport, Spot>(), strays = 0
  for code in Set.of(day.flights.flat_map(flight => [flight.from, flight.to]).sorted()) {
    if airports.find(code) is some(known) {
      spots[code] = project(known.latitude, known.longitude)
    } else {
      x = (F64(strays % strays_in_row) + 0.5) * width / F64(strays_in_row)
      spots[code] = Spot {
        x,
        y: land_height + (F64(strays / strays_in_row) + 0.5) * stray_row_height,
      }

      strays += 1
    }
  }

  Chart { spots, height: land_height + F64(strays.ceil_div(strays_in_row)) * stray_row_height }
}

// A route bows to its left, so that the flights out and back don't cover each other.
pub fn arc(from: Spot, to: Spot) -> Text {
  bend_x = (from.x + to.x) / 2.0 + (to.y - from.y) * 0.16
  bend_y = (from.y + to.y) / 2.0 - (to.x - from.x) * 0.16
  "M{from.x} {from.y} Q{bend_x} {bend_y} {to.x} {to.y}"
}

test "every known airport is on the map" {
  for airport in airports.KnownAirport.all {
    spot = project(airport.latitude, airport.longitude)
    expect 10.0 < spot.x < width - 10.0 and 10.0 < spot.y < land_height
  }
}
