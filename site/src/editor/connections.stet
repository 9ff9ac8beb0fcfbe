import fields
import extra/data_table { column }
import ../desk
import ../rules/day { Connection, Day, Flight, FlightNumber, Gap, People }
import ../rules/edits
import ../words
import ./entries { filled }
import ./records { Editing, RecordForm, Records }

data Row { connection: Connection, airport: Text, waits: Text }
Row is fields.Fields

const columns = [
  column("connection.inbound", "From flight"),
  column("connection.outbound", "To flight"),
  column("airport", "At"),
  column("connection.passengers", "Passengers"),
  column("connection.transfer", "Time needed (min)"),
  column("waits", "If they're late", filter: true),
]

fn row_of(day: Day, connection: Connection) -> Row {
  airport = day.flight(connection.inbound)?.to else panic("a connection's flights are in the day")
  Row { connection, airport, waits: if connection.is_held { "Held" } else { "Not held" } }
}

fn name_of(row: Row) -> Text {
  "the connection from {row.connection.inbound} to {row.connection.outbound}"
}

pub view Connections() {
  var editing: Editing<Connection>? = none
  day = desk.scenario.day

  <Records
    rows={day.connections.map(it => row_of(day, it))}
    name_of={name_of}
    columns={columns}
    noun="a connection"
    about="A flight that's held waits for its connecting passengers. Any other leaves without them."
    on.add={@editing = Editing { original: none }}
    on.edit={@editing = Editing { original: value.connection }}
    on.remove={records.remove(
      name_of(value),
      it => it.connections.retain(each => each != value.connection),
    )}
  />
  if @editing is some(editing) {
    <ConnectionForm
      key={editing.original?.inbound}
      original={editing.original}
      on.close={@editing = none}
    />
  }
}

// The flights that passengers could change to from this one.
fn onward_flights(day: Day, inbound: Int?) -> List<Flight> {
  first = day.flight(inbound else return []) else return []
  day.flights.filter(it => it.from == first.to and it.scheduled > first.scheduled)
}

view ConnectionForm(original: Connection?, on.close) {
  var inbound: FlightNumber? = original?.inbound
  var outbound: FlightNumber? = original?.outbound
  var passengers: People? = original?.passengers
  var transfer: Gap? = original?.transfer else 30
  var is_held = original?.is_held else true
  var problem: Text? = none
  live onward = onward_flights(desk.untouched.day, @inbound)

  fn save() {
    connection = Connection {
      inbound: filled(@inbound),
      outbound: filled(@outbound),
      passengers: filled(@passengers),
      transfer: filled(@transfer),
      is_held: @is_held,
    }

    desk.edit_day(day => edits.put_connection(edit day, original, connection))
    on.close()
  }

  <RecordForm
    title={if original is none { "A new connection" } else { "Connection" }}
    problem={@problem}
    on.save={save() catch fault { @problem = fault.reason }}
    on.close={on.close()}
  >
    <label>
      "They arrive on"
      <select required value={edit @inbound} on.change={@outbound = none}>
        <option value="">"Choose…"</option>
        for flight in desk.scenario.day.flights.sorted_by(it => it.number) {
          <option value={flight.number}>{words.listing(flight)}</option>
        }
      </select>
    </label>
    <label>
      "They leave on"
      <select required value={edit @outbound}>
        <option value="">
          if @inbound is not none and @onward.is_empty() {
            "Nothing leaves there later"
          } else {
            "Choose…"
          }
        </option>
        for flight in @onward {
          <option value={flight.number}>{words.listing(flight)}</option>
        }
      </select>
    </label>
    <label>"Passengers" <input required inputmode="numeric" value={edit @passengers}/></label>
    <label>
      "Minutes needed to connect" <input required inputmode="numeric" value={edit @transfer}/>
    </label>
    <label class="whole">
      <input type="checkbox" checked={edit @is_held}/>"Hold the flight for them"
    </label>
  </RecordForm>
}
