// Times are whole minutes since midnight, on one clock for every airport.

pub const minutes_in_day = 24 * 60

pub type Minute = Int where 0 <= it < minutes_in_day, "must be a time of day"

pub const last_minute_tomorrow = 2 * minutes_in_day - 1

// A time today or tomorrow.
pub type LateMinute = Int where 0 <= it <= last_minute_tomorrow, "must be from 00:00 to 23:59+1"

// A delay can push a flight past midnight, which a timetable writes as "00:20+1".
pub fn time(minute: Int) -> Text {
  days = minute / minutes_in_day
  face = "{(minute / 60 % 24).zero_pad(2)}:{(minute % 60).zero_pad(2)}"
  if days == 0 { face } else { "{face}+{days}" }
}

// Reads a time such as "08:05", or "0805" as a controller would type it.
pub fn read(text: Str) -> Minute? {
  (hour_text, minute_text) = text.trim().cut(':')
  if minute_text is some(digits) and digits.size != 2 { return none }
  written = "{hour_text}{minute_text else ""}"
  if not 3 <= written.size <= 4 { return none }
  number = Int(try written.parse_digits(10))
  if number % 100 >= 60 { return none }
  Minute.of(number / 100 * 60 + number % 100)
}

// Reads those, and also a time tomorrow, such as "00:30+1".
pub fn read_late(text: Str) -> LateMinute? {
  match text.trim().strip_suffix("+1") {
    some(face) => minutes_in_day + try read(face)
    none => try read(text)
  }
}

expect time(0) == "00:00" and time(485) == "08:05" and time(1439) == "23:59"
expect time(1440) == "00:00+1" and time(2900) == "00:20+2"
expect read("8:05") == 485 and read(" 0805 ") == 485 and read("805") == 485
expect read("12:5") is none and read("8") is none and read("-1:00") is none
expect read("24:00") is none and read("8:60") is none and read("") is none
expect read_late("00:30") == 30 and read_late(" 0030 +1 ") == 1470 and read("00:30+1") is none
expect ["00:00+2", "24:00+1", "00:30+1+1", "00:30+", "+1"].all(it => read_late(it) is none)

test "a time of day reads back" (minute: Minute) { expect read(time(minute)) == minute }
test "a time tomorrow reads back" (minute: LateMinute) { expect read_late(time(minute)) == minute }
