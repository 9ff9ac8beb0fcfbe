// A search box for the flight to center.
import text_search
import widgets/combobox
import ./desk
import ./rules/forecast { Leg }
import ./words

const most_offered = 50

pub view Finder(on.pick: Int) {
  var query = ""
  live found = desk.forecast.legs
    .filter(leg => matches(leg, @query))
    .sorted_by(leg => (@query.trim() != "{leg.flight.number}", leg.flight.number))

  <combobox.Combobox
    id="finder"
    aria-label="Find a flight"
    placeholder="Find a flight or city"
    mode={:auto_highlight}
    text={@query}
    options={@found[..min(@found.size, most_offered)]}
    on.input={@query = value}
    on.pick={
      @query = ""
      on.pick(value.flight.number)
    }
  >
    view row(leg) {
      <span>
        <b>"{leg.flight.number}"</b>" {words.cities(leg.flight)}"
        if leg.is_late() { <span class="warning">" +{leg.delay()}"</span> }
      </span>
    }
  </combobox.Combobox>
}

fn matches(leg: Leg, query: Str) -> Bool {
  flight = leg.flight
  text =
    "{flight.number} {words.route(flight)} {words.cities(flight)} {flight.aircraft} {flight.crew}"
  query.words().all(word => text_search.contains(text, word))
}
