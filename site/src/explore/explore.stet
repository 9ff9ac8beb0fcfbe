// The screen on which a delay is followed.
import ../desk
import ./advice { Advice }
import ./headline { Headline }
import ./origins { Origins }
import ./route_map { RouteMap }
import ./scoreboard { Moves, Scoreboard }
import ./timeline { Timeline }
import ./trail { Legend, Trail }
import ./waiting { WaitingFor, WaitingOn }

pub view Explore(at: Size) {
  live number = desk.forecast.legs[at].flight.number
  forecast = desk.forecast

  // Once a stand-in has been shown, it stays centered, even when it's no longer the latest flight.
  task stay_on_flight {
    restart on @number

    desk.center(@number)
  }

  <div class="explore">
    <div class="flight">
      <section id="centered" class="panel" aria-label="The centered flight">
        <Headline forecast={forecast} at={at}/>
        <Trail forecast={forecast} at={at}/>
        <Legend/>
      </section>
      <div class="pair">
        <WaitingFor forecast={forecast} at={at}/>
        <WaitingOn forecast={forecast} at={at}/>
      </div>
      <Advice forecast={forecast} at={at}/>
    </div>
    // Nothing above the sliders changes its height as they move, so they stay under the pointer.
    <div class="side">
      <RouteMap forecast={forecast} at={at}/>
      <Scoreboard/>
      <Origins forecast={forecast}/>
      if not desk.scenario.moves.is_empty() { <Moves/> }
    </div>
    <Timeline forecast={forecast} at={at}/>
  </div>
}
