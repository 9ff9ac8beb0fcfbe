// The centered flight, as a departure board would show it, and why it's late.
import ../desk
import ../rules/clock
import ../rules/forecast { Forecast, Leg }
import ../words
import ./story

pub view Headline(forecast: Forecast, at: Size) {
  leg = forecast.legs[at]
  flight = leg.flight

  <header class="headline">
    <div>
      <p class="eyebrow">
        <b>"Flight {flight.number}"</b>
        " · {flight.aircraft} · Crew {flight.crew} · {flight.passengers.with_noun("passenger")}"
      </p>
      <h2>{words.cities(flight)}</h2>
    </div>
    <Board leg={leg}/>
    <p class="answer" role="status">
      if leg.is_late() {
        <Answer forecast={forecast} at={at}/>
      } else {
        "It leaves on time. Nothing holds it up."
      }
    </p>
  </header>
}

view Board(leg: Leg) {
  <dl class="board" class.late={leg.is_late()}>
    <div><dt>"Scheduled"</dt><dd>{clock.time(leg.flight.scheduled)}</dd></div>
    <div class="leaves"><dt>"Leaves"</dt><dd>{clock.time(leg.departure)}</dd></div>
    <div><dt>"Lands"</dt><dd>{clock.time(leg.arrival())}</dd></div>
  </dl>
}

view Answer(forecast: Forecast, at: Size) {
  roots = story.roots(forecast, desk.origins[at], at)

  <strong>{words.lateness(forecast.legs[at])}</strong>
  " because of "
  for index, root in roots key index {
    if index > 0 { ", and " }
    <mark>{words.origin_name(forecast, root.origin)}</mark>
    ", {root.place()}"
  }
  ". {story.spread(forecast, at)}"
}
