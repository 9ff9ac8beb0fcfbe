import fields
import text_search
import extra/data_table { column }
import widgets/combobox { Option }
import ../desk
import ../rules/clock
import ../rules/day { Disruption, Flight, FlightNumber, Grounding, Name, Trouble }
import ../rules/edits
import ../rules/faults { Fault }
import ../words
import ./entries { filled, read_late_time, read_name }
import ./records { Editing, RecordForm, Records }

data Row { name: Text, kind: Text, holds: Text, until: Text }
Row is fields.Fields

const columns = [
  column("name", "What happened"),
  column("kind", "Kind"),
  column("holds", "Holds", cell_class: "wrap"),
  column("until", "Until"),
]

fn row_of(disruption: Disruption) -> Row {
  flights = words.series(disruption.flights.map(number => "{number}"))
  Row {
    name: disruption.name,
    kind: disruption.kind.label,
    holds: disruption.grounding.map(it => words.grounding(it)) else flights,
    until: clock.time(disruption.until),
  }
}

fn name_of(row: Row) -> Text { "“{row.name}”" }

pub view Disruptions() {
  var editing: Editing<Disruption>? = none
  all = desk.scenario.day.disruptions

  <Records
    rows={all.map(row_of)}
    name_of={name_of}
    columns={columns}
    noun="a disruption"
    about="A disruption keeps the flights that you name, or one aircraft, on the ground until it ends."
    on.add={@editing = Editing { original: none }}
    on.edit={@editing = Editing { original: all.first_where(it => it.name == value.name) }}
    on.remove={records.remove(
      name_of(value),
      day => day.disruptions.retain(it => it.name != value.name),
    )}
  />
  if @editing is some(editing) {
    <DisruptionForm
      key={editing.original?.name}
      original={editing.original}
      on.close={@editing = none}
    />
  }
}

fn option_of(flight: Flight) -> Option {
  Option { value: "{flight.number}", label: words.listing(flight) }
}

table Target | label: Str {
  flights    | "Named flights"
  aircraft   | "One aircraft"
}

view DisruptionForm(original: Disruption?, on.close) {
  var name: Text = original?.name else ""
  var kind: Trouble = original?.kind else :fog
  var until: Text = original.map(it => clock.time(it.until)) else ""
  var flights: List<FlightNumber> = original?.flights else []
  var target: Target = if original?.grounding is none { :flights } else { :aircraft }
  var tail: Text = original?.grounding?.tail else ""
  var start: Text = (original?.grounding).map(it => clock.time(it.start)) else ""
  var search = ""
  var problem: Text? = none
  live chosen =
    @flights.filter_map(number => desk.scenario.day.flight(number).map(it => option_of(it)))
  live offered = desk.untouched.day.flights.map(option_of)
    .filter(it => text_search.contains(it.label, @search))
    .sorted_by(it => it.value != @search.trim())

  fn save() {
    var disruption = Disruption {
      name: read_name(@name),
      kind: @kind,
      flights: [],
      until: read_late_time(@until),
    }

    if @target is :aircraft {
      disruption.grounding = Grounding {
        tail: filled(Name.of(@tail)),
        start: read_late_time(@start),
      }
    } else if @flights.is_empty() {
      fail Fault { reason: "Choose at least one flight for it to hold." }
    } else {
      disruption.flights = @flights
    }

    desk.edit_day(day => edits.put_disruption(edit day, original, disruption))
    on.close()
  }

  <RecordForm
    title={original?.name else "A new disruption"}
    problem={@problem}
    on.save={save() catch fault { @problem = fault.reason }}
    on.close={on.close()}
  >
    <label class="whole">
      "What happened" <input required placeholder="Snow in Chicago" value={edit @name}/>
    </label>
    <label>
      "Kind"
      <select value={edit @kind}>
        for each in Trouble.all { <option value={each.name}>{each.label}</option> }
      </select>
    </label>
    <label>
      "It holds"
      <select value={edit @target}>
        for each in Target.all { <option value={each.name}>{each.label}</option> }
      </select>
    </label>
    if @target is :aircraft {
      <label class="whole">
        "Aircraft that it holds"
        <select required value={edit @tail}>
          <option value="">"Choose…"</option>
          for each in desk.scenario.day.aircraft { <option value={each.tail}>{each.tail}</option> }
        </select>
      </label>
      <label>"From" <input required placeholder="10:30" value={edit @start}/></label>
    } else {
      <div class="whole stack">
        <label for="held-flights">"Flights that it holds"</label>
        <combobox.MultiSelect
          id="held-flights"
          placeholder="Number or airport"
          chosen={@chosen}
          options={@offered}
          on.search={@search = value}
          on.change={
            @flights = value.filter_map(option => FlightNumber.of(try option.value.to_int()))
          }
        />
      </div>
    }
    <div class="stack">
      <label for="until">"Until"</label>
      <input
        id="until"
        required
        placeholder="14:30"
        aria-describedby="until-hint"
        value={edit @until}
      />
      <small id="until-hint" class="muted">"After midnight, write 00:30+1, up to 23:59+1."</small>
    </div>
  </RecordForm>
}
