// The centered flight, as a departure board would show it, and why it's late.
import icons { Icon }
import ../desk
import ../rules/clock
import ../rules/forecast { Forecast, Leg }
import ../rules/hours { minutes_over }
import ../words
import ./story

pub view Headline(forecast: Forecast, at: Size) {
  leg = forecast.legs[at]
  flight = leg.flight

  <header class="headline">
    <div>
      <p class="eyebrow">
        <b>"Flight {flight.number}"</b>
        " · {flight.aircraft} · Crew {flight.crew} · {flight.passengers.with_noun("passenger")}"
      </p>
      <h2>{words.cities(flight)}</h2>
    </div>
    <Board leg={leg}/>
    <div class="answer" role="status">
      if leg.is_late() {
        <Answer forecast={forecast} at={at}/>
      } else {
        "It leaves on time. Nothing holds it up."
      }
    </div>
    <Overrun forecast={forecast} leg={leg}/>
  </header>
}

view Overrun(forecast: Forecast, leg: Leg) {
  minutes = minutes_over(forecast, leg) else return

  <p class="overrun" role="status">
    <Icon name={icons.clock_alert}/>
    <span>
      <strong>"Out of hours by {words.minutes(minutes)}."</strong>
      " It lands at {clock.time(leg.arrival())}, and crew {leg.flight.crew} ends at "
      "{clock.time(leg.arrival() - minutes)}."
    </span>
  </p>
}

view Board(leg: Leg) {
  <dl class="board" class.late={leg.is_late()}>
    <div><dt>"Scheduled"</dt><dd>{clock.time(leg.flight.scheduled)}</dd></div>
    <div class="leaves"><dt>"Leaves"</dt><dd>{clock.time(leg.departure)}</dd></div>
    <div><dt>"Lands"</dt><dd>{clock.time(leg.arrival())}</dd></div>
  </dl>
}

view Answer(forecast: Forecast, at: Size) {
  roots =
    story.roots(forecast, desk.origins[at], at).sorted_by(it => it.origin is not :disruption(_))

  <strong>{words.lateness(forecast.legs[at])}</strong>
  if roots is [root] {
    " because of " <Reason forecast={forecast} root={root}/> ". {story.spread(forecast, at)}"
  } else {
    " because of:"
    <ul>
      for index, root in roots key index { <li><Reason forecast={forecast} root={root}/></li> }
    </ul>
    <p>{story.spread(forecast, at)}</p>
  }
}

view Reason(forecast: Forecast, root: story.Root) {
  <mark>{words.origin_name(forecast, root.origin)}</mark>
  ", {root.place()}"
}
