// The best few moves for the centered flight.
import icons { Icon }
import ../desk
import ../rules/clock
import ../rules/day { Flight }
import ../rules/forecast { Forecast }
import ../rules/hours { minutes_over }
import ../rules/offers { Offer }
import ../words
import ./tradeoff { Tradeoff, try_move }

const most_shown = 4

pub view Advice(forecast: Forecast, at: Size) {
  live found = offers.suggestions(desk.scenario, desk.outcome, at)
  live shown = min(@found.size, most_shown)

  // These can rank low, as a reserve who saves no time does, so they're folded away and not
  // dropped.
  live other_rescues =
    @found[@shown..].filter(it => it.brings_within_hours(forecast.legs[at].flight))
  leg = forecast.legs[at]

  goal = match (minutes_over(forecast, leg), leg.is_late()) {
    (some(_), true) => "within hours, or away sooner"
    (some(_), false) => "within hours"
    (none, true) => "away sooner"
    (none, false) => return
  }

  <section class="panel advice" aria-labelledby="advice">
    <h3 id="advice"><Icon name={icons.lightbulb}/>"To get {leg.flight.number} {goal}"</h3>
    if @found.is_empty() {
      <p class="muted note">
        <span>"No single swap or release on its trail would help it."</span>
        " Those that put a flight out of hours don't count."
      </p>
    } else {
      <Suggestions list={@found[..@shown]} flight={leg.flight}/>
    }
    if not @other_rescues.is_empty() {
      <details>
        <summary>"{@other_rescues.size.with_noun("more way")} to bring it within hours"</summary>
        <Suggestions list={@other_rescues} flight={leg.flight}/>
      </details>
    }
  </section>
}

view Suggestions(list: [Offer], flight: Flight) {
  <ul>
    for offer in list key words.move(offer.move) { <Suggestion offer={offer} flight={flight}/> }
  </ul>
}

view Suggestion(offer: Offer, flight: Flight) {
  title = words.move(offer.move)
  hours = if offer.brings_within_hours(flight) { ", and land within hours" } else { "" }

  <li class="offer">
    <div>
      <p><b>{title}</b></p>
      <p class="note">"{flight.number} would leave at {clock.time(offer.departure)}{hours}."</p>
      <Tradeoff effect={offer.effect}/>
    </div>
    <button class="primary" aria-label="Try: {title}" on.click={try_move(offer.move, offer.effect)}>
      "Try"
    </button>
  </li>
}
