// The airports that the page can name and place on its map. A day may use any others too.

pub table KnownAirport | city: Str        | latitude: F64 | longitude: F64 {
  abq                  | "Albuquerque"    | 35.0          | -106.6
  atl                  | "Atlanta"        | 33.6          | -84.4
  aus                  | "Austin"         | 30.2          | -97.7
  bna                  | "Nashville"      | 36.1          | -86.7
  boi                  | "Boise"          | 43.6          | -116.2
  bos                  | "Boston"         | 42.4          | -71.0
  clt                  | "Charlotte"      | 35.2          | -80.9
  dca                  | "Washington"     | 38.9          | -77.0
  den                  | "Denver"         | 39.9          | -104.7
  dfw                  | "Dallas"         | 32.9          | -97.0
  dtw                  | "Detroit"        | 42.2          | -83.4
  iah                  | "Houston"        | 30.0          | -95.3
  jfk                  | "New York"       | 40.6          | -73.8
  las                  | "Las Vegas"      | 36.1          | -115.2
  lax                  | "Los Angeles"    | 33.9          | -118.4
  mci                  | "Kansas City"    | 39.3          | -94.7
  mco                  | "Orlando"        | 28.4          | -81.3
  mia                  | "Miami"          | 25.8          | -80.3
  msp                  | "Minneapolis"    | 44.9          | -93.2
  msy                  | "New Orleans"    | 30.0          | -90.3
  ord                  | "Chicago"        | 42.0          | -87.9
  pdx                  | "Portland"       | 45.6          | -122.6
  phx                  | "Phoenix"        | 33.4          | -112.0
  pit                  | "Pittsburgh"     | 40.5          | -80.2
  san                  | "San Diego"      | 32.7          | -117.2
  sea                  | "Seattle"        | 47.4          | -122.3
  sfo                  | "San Francisco"  | 37.6          | -122.4
  slc                  | "Salt Lake City" | 40.8          | -112.0
  stl                  | "St. Louis"      | 38.7          | -90.4
  yul                  | "Montreal"       | 45.5          | -73.7
  yvr                  | "Vancouver"      | 49.2          | -123.2
  yyz                  | "Toronto"        | 43.7          | -79.6
}

pub fn KnownAirport.code(self) -> Text { @name.upper_ascii() }

pub fn find(code: Str) -> KnownAirport? { KnownAirport.from_name(code.lower_ascii()) }

// An airport that isn't known goes by its code.
pub fn city(code: Str) -> Text { find(code)?.city else code }

expect city("SFO") == "San Francisco" and city("XYZ") == "XYZ"
