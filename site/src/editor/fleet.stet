import extra/data_table { column }
import ../desk
import ../rules/day { Aircraft, FlyingTime, Gap, People }
import ../rules/edits
import ./entries { AirportField, filled, read_airport, read_name }
import ./records { Editing, RecordForm, Records }

const columns = [
  column("tail", "Tail number"),
  column("base", "Starts at"),
  column("seats", "Seats"),
  column("range", "Longest flight (min)"),
  column("turnaround", "Turnaround (min)"),
]

fn name_of(aircraft: Aircraft) -> Text { "aircraft {aircraft.tail}" }

pub view Fleet() {
  var editing: Editing<Aircraft>? = none

  <Records
    rows={desk.scenario.day.aircraft}
    name_of={name_of}
    columns={columns}
    noun="an aircraft"
    about="An aircraft suits a flight if it has the seats and the range. One with no flights is a spare."
    on.add={@editing = Editing { original: none }}
    on.edit={@editing = Editing { original: value }}
    on.remove={records.remove(name_of(value), day => day.aircraft.retain(it => it != value))}
  />
  if @editing is some(editing) {
    <AircraftForm
      key={editing.original?.tail}
      original={editing.original}
      on.close={@editing = none}
    />
  }
}

view AircraftForm(original: Aircraft?, on.close) {
  var tail: Text = original?.tail else ""
  var base: Text = original?.base else ""
  var seats: People? = original?.seats else 160
  var range: FlyingTime? = original?.range else 330
  var turnaround: Gap? = original?.turnaround else 40
  var problem: Text? = none

  fn save() {
    aircraft = Aircraft {
      tail: read_name(@tail),
      base: read_airport(@base),
      seats: filled(@seats),
      range: filled(@range),
      turnaround: filled(@turnaround),
    }

    desk.edit_day_and_moves(
      (day, moves) => edits.put_aircraft(edit day, edit moves, original, aircraft)
    )
    on.close()
  }

  <RecordForm
    title={original.map(it => "Aircraft {it.tail}") else "A new aircraft"}
    problem={@problem}
    on.save={save() catch fault { @problem = fault.reason }}
    on.close={on.close()}
  >
    <label>"Tail number" <input required value={edit @tail}/></label>
    <AirportField label="Starts the day at" code={edit @base}/>
    <label>"Seats" <input required inputmode="numeric" value={edit @seats}/></label>
    <label>
      "Longest flight, in minutes" <input required inputmode="numeric" value={edit @range}/>
    </label>
    <label class="whole">
      "Minutes needed between flights"
      <input required inputmode="numeric" value={edit @turnaround}/>
    </label>
  </RecordForm>
}
