import ./fixtures/builders { at, fog, held, repair }
import ./fixtures/small_days { hub_day }

fn reason_after(change: fn(edit Day)) -> Text {
  var day = hub_day()
  change(edit day)
  check(day) catch fault { return fault.reason }
  "sound"
}

test "an ordinary day and an empty one are sound" {
  expect is_sound(hub_day()) and is_sound(Day.empty())
}

test "nothing is entered twice" {
  expect reason_after(day => day.flights[1].number = 1) == "The day already has flight 1."
  expect reason_after(day => day.aircraft[1].tail = "A") == "The day already has aircraft A."
  expect reason_after(day => day.crews[1].name = "Ames") == "The day already has crew Ames."
  expect reason_after(day => day.connections.push(held(1, 4)))
    == "The day already has a connection from 1 to 4."
  expect reason_after(day => day.disruptions.push(fog(1, "09:00")))
    == "The day already has “Fog on 1”."
}

test "a flight goes somewhere, with an aircraft and a crew that exist" {
  expect reason_after(day => day.flights[4].to = "ORD")
    == "Flight 5 has to land at a different airport."
  expect reason_after(day => day.flights[4].aircraft = "Z") == "Flight 5 needs aircraft Z."
  expect reason_after(day => day.flights[4].crew = "Zhao") == "Flight 5 needs crew Zhao."
}

test "passengers connect to a later flight from the airport where they land" {
  expect reason_after(day => day.connections.push(held(1, 9))).ends_with("isn't in the day.")
  expect reason_after(day => day.connections.push(held(1, 5))).ends_with("the other leaves ORD.")
  expect reason_after(day => day.flights[3].scheduled = at("06:00")).ends_with("the later flight.")
  expect reason_after(day => day.flights[3].scheduled = at("06:01")) == "sound"
}

test "a disruption holds flights that exist" {
  expect reason_after(day => day.disruptions.push(fog(9, "09:00")))
    == "“Fog on 9” holds flight 9, which isn't in the day."
}

test "a disruption that holds an aircraft needs it, ends after it starts, and names no flights" {
  expect reason_after(day => day.disruptions.push(repair("A", "09:00", "09:01"))) == "sound"
  expect reason_after(day => day.disruptions.push(repair("A", "09:00", "09:00")))
    == "“Oil leak” has to end after it starts."
  expect reason_after(day => day.disruptions.push(repair("a", "09:00", "10:00")))
    == "“Oil leak” holds aircraft a, so the day needs it."
  expect reason_after(day => day.disruptions[0].grounding = repair("A", "06:00", "07:00").grounding)
    == "“Fog on 1” can hold flights or an aircraft, but not both."
}

test "a crew ends after it starts, if it does both" {
  for (start, end, reason) in [
    (some(540), some(541), "sound"),
    (some(540), some(540), "Crew Ames has to end after it starts."),
    (some(1500), some(540), "Crew Ames has to end after it starts."),
    (none, some(0), "sound"),
    (some(2879), none, "sound"),
  ] {
    expect reason_after(day => (day.crews[0].start, day.crews[0].end) = (start, end)) == reason
  }
}
