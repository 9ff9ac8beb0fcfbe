// The screen on which the day is entered.
import widgets/tabs
import ../desk
import ../rules/day { Day }
import ./connections { Connections }
import ./crews { Crews }
import ./day_file { DayButtons }
import ./disruptions { Disruptions }
import ./fleet { Fleet }
import ./flights { Flights }

table Sheet   | label: Str {
  flights     | "Flights"
  aircraft    | "Aircraft"
  crews       | "Crews"
  connections | "Connections"
  disruptions | "Disruptions"
}

fn Sheet.count(self, day: Day) -> Size {
  match self {
    :flights => day.flights.size
    :aircraft => day.aircraft.size
    :crews => day.crews.size
    :connections => day.connections.size
    :disruptions => day.disruptions.size
  }
}

var sheet = Sheet.flights

pub view Editor() {
  <section class="panel editor" aria-labelledby="the-day">
    <header>
      <h2 id="the-day">"The day's plan"</h2>
      <DayButtons on.blank={@sheet = :aircraft}/>
    </header>
    <tabs.Tabs
      id="sheets"
      aria-label="Parts of the day"
      items={Sheet.all}
      selected={@sheet}
      on.select={@sheet = value}
    >
      view label(each) {
        "{each.label} " <span class="badge">"{each.count(desk.scenario.day)}"</span>
      }
    </tabs.Tabs>
    <tabs.Panel id="sheets" class="sheet">
      match @sheet {
        :flights => <Flights/>
        :aircraft => <Fleet/>
        :crews => <Crews/>
        :connections => <Connections/>
        :disruptions => <Disruptions/>
      }
    </tabs.Panel>
  </section>
}
