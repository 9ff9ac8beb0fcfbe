// The screen on which a delay is followed.
import ../desk
import ./advice { Advice }
import ./headline { Headline }
import ./origins { Origins }
import ./route_map { RouteMap }
import ./scoreboard { Scoreboard }
import ./timeline { Timeline }
import ./trail { Legend, Trail }
import ./waiting { WaitingFor, WaitingOn }

pub view Explore() {
  at = desk.centered else return

  <div class="explore">
    <div class="flight">
      <section class="panel" aria-label="The centered flight">
        <Headline at={at}/>
        <Trail forecast={desk.forecast} at={at}/>
        <Legend/>
      </section>
      <div class="pair">
        <WaitingFor forecast={desk.forecast} at={at}/>
        <WaitingOn forecast={desk.forecast} at={at}/>
      </div>
    </div>
    <div class="side">
      <RouteMap forecast={desk.forecast} at={at}/>
      <Scoreboard/>
      <Advice forecast={desk.forecast} at={at}/>
      <Origins forecast={desk.forecast}/>
    </div>
    <Timeline forecast={desk.forecast} at={at}/>
  </div>
}
