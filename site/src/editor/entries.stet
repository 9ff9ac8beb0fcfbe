// Fields that several forms have, and reading what's typed in them. Each reader fails with a Fault
// that says what to type.
import text_search
import unicode
import widgets/combobox
import ../airports { KnownAirport }
import ../rules/clock { LateMinute, Minute }
import ../rules/day { Airport, Name }
import ../rules/faults { Fault }

pub view AirportField(label: Str, edit code: Text, is_required: Bool = true) {
  live matches = KnownAirport.all.filter(it => text_search.contains("{it.code()} {it.city}", @code))

  <label>
    {label}
    <combobox.Combobox
      aria-label={label}
      required={is_required}
      placeholder="Code or city"
      no_options=""
      text={@code}
      options={@matches}
      on.input={@code = value}
      on.pick={@code = value.code()}
    >
      view row(airport) { <b>{airport.code()}</b>" {airport.city}" }
    </combobox.Combobox>
  </label>
}

pub fn read_airport(text: Str) -> Airport {
  typed = text.trim()
  if KnownAirport.all.first_where(it => it.city.equals_no_case_ascii(typed)) is some(known) {
    return known.code()
  }

  Airport.of(typed.upper_ascii()) else fail Fault {
    reason: "Give an airport as three letters, such as DEN, in place of “{typed}”.",
  }
}

pub fn read_time(text: Str) -> Minute {
  clock.read(text) else fail Fault { reason: "Give the time on a 24-hour clock, such as 18:05." }
}

pub fn read_late_time(text: Str) -> LateMinute {
  clock.read_late(text) else fail Fault {
    reason: "Give the time on a 24-hour clock, such as 18:05, or 00:30+1 after midnight.",
  }
}

// Reads a field that may be left blank.
pub fn unless_blank<T: Owned>(text: Str, read: fn(Str) -> T fails Fault) -> T? {
  if text.is_blank() { none } else { read(text) }
}

pub fn read_name(text: Str) -> Name {
  Name.of(unicode.trim(text)) else fail Fault { reason: "A name can't be blank." }
}

pub fn filled<T: Owned>(take entry: T?) -> T {
  entry else fail Fault { reason: "Fill in every field." }
}
