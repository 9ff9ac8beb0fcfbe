import fields
import extra/data_table { column }
import ../desk
import ../rules/clock
import ../rules/day { Flight, FlightNumber, FlyingTime, Name, People }
import ../rules/edits
import ../words
import ./entries { AirportField, filled, read_airport, read_time }
import ./records { Editing, RecordForm, Records }

data Row { flight: Flight, leaves: Text, lands: Text, arrival: Int }
Row is fields.Fields

const columns = [
  column("flight.number", "Flight"),
  column("flight.from", "From", filter: true),
  column("flight.to", "To"),
  column("leaves", "Due out", numeric: true),
  column("arrival", "Due in", searchable: false, also_shows: ["lands"]),
  column("flight.passengers", "Passengers"),
  column("flight.aircraft", "Aircraft", filter: true),
  column("flight.crew", "Crew", filter: true),
]

fn row_of(flight: Flight) -> Row {
  Row {
    flight,
    leaves: clock.time(flight.scheduled),
    lands: clock.time(flight.scheduled_arrival()),
    arrival: flight.scheduled_arrival(),
  }
}

fn name_of(row: Row) -> Text { "flight {row.flight.number}" }

pub view Flights() {
  var editing: Editing<Flight>? = none
  day = desk.scenario.day
  is_ready = not day.aircraft.is_empty() and not day.crews.is_empty()
  in_turn =
    desk.untouched.day.flights.filter(it => it.kept_turn is not none).map(it => "{it.number}")

  if not is_ready {
    <p class="alert">"A flight needs an aircraft and a crew, so add one of each first."</p>
  }
  if in_turn.size > 1 {
    <p class="alert">
      "Kept swaps overrule the timetable for flights {words.series(in_turn)}. An aircraft or a crew "
      "that has several of these works them in that order."
    </p>
  }
  <Records
    rows={day.flights.map(row_of)}
    name_of={name_of}
    columns={columns}
    noun="a flight"
    about="Each aircraft and each crew works its flights in the order they're due out. All times are on one clock."
    can_add={is_ready}
    on.add={@editing = Editing { original: none }}
    on.edit={@editing = Editing { original: value.flight }}
    on.remove={records.remove(
      name_of(value),
      it => edits.remove_flight(edit it, value.flight.number),
    )}
  />
  if @editing is some(editing) {
    <FlightForm
      key={editing.original?.number}
      original={editing.original}
      on.close={@editing = none}
    />
  }
}

view FlightForm(original: Flight?, on.close) {
  var number: FlightNumber? = original?.number
  var aircraft: Text = original?.aircraft else ""
  var crew: Text = original?.crew else ""
  var from: Text = original?.from else ""
  var to: Text = original?.to else ""
  var time: Text = original.map(it => clock.time(it.scheduled)) else ""
  var duration: FlyingTime? = original?.duration
  var passengers: People? = original?.passengers
  var keeps_turn = true
  var problem: Text? = none

  // A new flight usually carries on from where its aircraft was left, so that fills in the blanks.
  fn carry_on() {
    chosen = desk.untouched.day.find_aircraft(@aircraft) else return
    flights = desk.untouched.day.flights.filter(it => it.aircraft == chosen.tail)
    last = flights.last()
    if @from.is_blank() { @from = last?.to else chosen.base }
    previous = last else return
    if @crew.is_blank() { @crew = previous.crew }

    // After a kept swap, another of its flights may be due out later than its last one is.
    latest = flights.max_by(it => (it.scheduled, it.number)) else return
    ready = latest.scheduled_arrival() + chosen.turnaround
    if @time.is_blank() and ready < clock.minutes_in_day { @time = clock.time(ready) }
  }

  fn save() {
    flight = Flight {
      number: filled(@number),
      from: read_airport(@from),
      to: read_airport(@to),
      scheduled: read_time(@time),
      duration: filled(@duration),
      passengers: filled(@passengers),
      aircraft: filled(Name.of(@aircraft)),
      crew: filled(Name.of(@crew)),
      kept_turn: if @keeps_turn { original?.kept_turn } else { none },
    }

    desk.edit_day_and_moves(
      (day, moves) => edits.put_flight(edit day, edit moves, original, flight)
    )
    desk.follow_renumbering(original?.number, flight.number)
    on.close()
  }

  <RecordForm
    title={original.map(it => "Flight {it.number}") else "A new flight"}
    problem={@problem}
    on.save={save() catch fault { @problem = fault.reason }}
    on.close={on.close()}
  >
    <label>"Flight number" <input required inputmode="numeric" value={edit @number}/></label>
    <label>"Passengers" <input required inputmode="numeric" value={edit @passengers}/></label>
    <label>
      "Aircraft"
      <select required value={edit @aircraft} on.change={carry_on()}>
        <option value="">"Choose…"</option>
        for each in desk.scenario.day.aircraft { <option value={each.tail}>{each.tail}</option> }
      </select>
    </label>
    <label>
      "Crew"
      <select required value={edit @crew}>
        <option value="">"Choose…"</option>
        for each in desk.scenario.day.crews { <option value={each.name}>{each.name}</option> }
      </select>
    </label>
    <AirportField label="From" code={edit @from}/>
    <AirportField label="To" code={edit @to}/>
    <label>"Due out at" <input required placeholder="18:05" value={edit @time}/></label>
    <label>
      "Minutes gate to gate" <input required inputmode="numeric" value={edit @duration}/>
    </label>
    if original?.kept_turn is not none {
      <label class="whole">
        <input type="checkbox" checked={edit @keeps_turn}/>"Keep its turn, whenever it's due out"
      </label>
    }
  </RecordForm>
}
