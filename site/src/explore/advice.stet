// The best few moves for the centered flight.
import icons { Icon }
import ../desk
import ../rules/clock
import ../rules/forecast { Forecast }
import ../rules/offers { Offer }
import ../words
import ./tradeoff { Tradeoff, try_move }

const most_shown = 4

pub view Advice(forecast: Forecast, at: Size) {
  live found = offers.suggestions(desk.scenario, desk.outcome, at)
  leg = forecast.legs[at]

  if not leg.is_late() { return }

  <section class="panel advice" aria-labelledby="advice">
    <h3 id="advice"><Icon name={icons.lightbulb}/>"To get {leg.flight.number} away sooner"</h3>
    if @found.is_empty() {
      <p class="muted note">"No single swap or release on its trail would help it."</p>
    } else {
      <ul>
        for offer in @found[..min(@found.size, most_shown)] key words.move(offer.move) {
          <Suggestion offer={offer} number={leg.flight.number}/>
        }
      </ul>
    }
  </section>
}

view Suggestion(offer: Offer, number: Int) {
  title = words.move(offer.move)

  <li class="offer">
    <div>
      <p><b>{title}</b></p>
      <p class="note">"{number} would leave at {clock.time(offer.departure)}."</p>
      <Tradeoff effect={offer.effect}/>
    </div>
    <button class="primary" aria-label="Try: {title}" on.click={try_move(offer.move, offer.effect)}>
      "Try"
    </button>
  </li>
}
