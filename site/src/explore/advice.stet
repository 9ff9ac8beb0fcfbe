// The best few moves for the centered flight.
import icons { Icon }
import ../desk
import ../rules/clock
import ../rules/forecast { Forecast }
import ../rules/offers
import ../words
import ./tradeoff { Tradeoff }

const most_shown = 3

pub view Advice(forecast: Forecast, at: Size) {
  live found = offers.suggestions(desk.scenario, forecast, at)
  leg = forecast.legs[at]

  if not leg.is_late() { return }

  <section class="panel advice" aria-labelledby="advice">
    <h3 id="advice"><Icon name={icons.lightbulb}/>"To get {leg.flight.number} away sooner"</h3>
    if @found.is_empty() {
      <p class="muted note">"No single swap or release would help it."</p>
    }
    for offer in @found[..min(@found.size, most_shown)] key words.move(offer.move) {
      <div class="offer">
        <div>
          <p><b>{words.move(offer.move)}</b></p>
          <p class="note">"{leg.flight.number} would leave at {clock.time(offer.departure)}."</p>
          <Tradeoff effect={offer.effect}/>
        </div>
        <button
          class="small"
          aria-label="Try: {words.move(offer.move)}"
          on.click={
            desk.try_move(offer.move)
            Window.focus("scoreboard")
          }
        >
          "Try"
        </button>
      </div>
    }
  </section>
}
