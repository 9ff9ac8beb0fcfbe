// The centered flight, as a departure board would show it, and why it's late.
import ../desk
import ../rules/clock
import ../rules/forecast { Leg }
import ../words
import ./story

pub view Headline(at: Size) {
  leg = desk.forecast.legs.get(at) else return
  flight = leg.flight

  <header class="headline">
    <div>
      <p class="eyebrow">
        <b>"Flight {flight.number}"</b>
        " · {flight.aircraft} · Crew {flight.crew} · {flight.passengers.with_noun("passenger")}"
      </p>
      <h2>{words.cities(flight)}</h2>
    </div>
    <Board leg={leg}/>
    <p class="answer" role="status">
      if leg.is_late() {
        <Answer at={at} leg={leg}/>
      } else {
        "It leaves on time. Nothing holds it up."
      }
    </p>
  </header>
}

view Board(leg: Leg) {
  <dl class="board" class.late={leg.is_late()}>
    <div><dt>"Scheduled"</dt><dd>{clock.time(leg.flight.scheduled)}</dd></div>
    <div class="leaves"><dt>"Leaves"</dt><dd>{clock.time(leg.departure)}</dd></div>
    <div><dt>"Lands"</dt><dd>{clock.time(leg.arrival())}</dd></div>
  </dl>
}

view Answer(at: Size, leg: Leg) {
  roots = story.roots(desk.forecast, desk.origins.get(at) else return, at)

  <strong>{words.lateness(leg)}</strong>
  " because of "
  for index, root in roots key index {
    if index > 0 { ", and " }
    <mark>{root.name}</mark>
    ", {root.place}"
  }
  ". {story.spread(desk.forecast, at)}"
}
