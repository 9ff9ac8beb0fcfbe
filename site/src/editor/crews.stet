import fields
import extra/data_table { column }
import ../desk
import ../rules/clock
import ../rules/day { Crew, Gap }
import ../rules/edits
import ./entries { AirportField, filled, read_airport, read_late_time, read_name, unless_blank }
import ./records { Editing, RecordForm, Records }

data Row { crew: Crew, starts: Text, ends: Text }
Row is fields.Fields

const columns = [
  column("crew.name", "Name"),
  column("crew.base", "Base"),
  column("crew.start", "Starts", searchable: false, also_shows: ["starts"]),
  column("crew.end", "Ends", searchable: false, also_shows: ["ends"]),
  column("crew.changeover", "Between flights (min)"),
]

fn row_of(crew: Crew) -> Row {
  Row { crew, starts: written(crew.start), ends: written(crew.end) }
}

fn written(time: clock.LateMinute?) -> Text { time.map(it => clock.time(it)) else "" }

fn name_of(row: Row) -> Text { "crew {row.crew.name}" }

pub view Crews() {
  var editing: Editing<Crew>? = none

  <Records
    rows={desk.scenario.day.crews.map(row_of)}
    name_of={name_of}
    columns={columns}
    noun="a crew"
    about="A crew needs time after each landing, whether or not it changes aircraft. A reserve has a base and no flights."
    on.add={@editing = Editing { original: none }}
    on.edit={@editing = Editing { original: value.crew }}
    on.remove={records.remove(name_of(value), day => day.crews.retain(it => it != value.crew))}
  />
  if @editing is some(editing) {
    <CrewForm key={editing.original?.name} original={editing.original} on.close={@editing = none}/>
  }
}

view CrewForm(original: Crew?, on.close) {
  var name: Text = original?.name else ""
  var changeover: Gap? = original?.changeover else 35
  var base: Text = original?.base else ""
  var start: Text = written(original?.start)
  var end: Text = written(original?.end)
  var problem: Text? = none

  fn save() {
    crew = Crew {
      name: read_name(@name),
      changeover: filled(@changeover),
      base: unless_blank(@base, it => read_airport(it)),
      start: unless_blank(@start, it => read_late_time(it)),
      end: unless_blank(@end, it => read_late_time(it)),
    }

    desk.edit_day_and_moves((day, moves) => edits.put_crew(edit day, edit moves, original, crew))
    on.close()
  }

  <RecordForm
    title={original.map(it => "Crew {it.name}") else "A new crew"}
    problem={@problem}
    on.save={save() catch fault { @problem = fault.reason }}
    on.close={on.close()}
  >
    <label>"Name" <input required value={edit @name}/></label>
    <label>
      "Minutes needed between flights"
      <input required inputmode="numeric" value={edit @changeover}/>
    </label>
    <div class="whole"><AirportField label="Base" code={edit @base} is_required={false}/></div>
    <label>"Starts" <input aria-describedby="hours-hint" value={edit @start}/></label>
    <label>"Ends" <input aria-describedby="hours-hint" value={edit @end}/></label>
    <small id="hours-hint" class="whole muted">
      "The base and the hours are optional. With no base, it begins where its first flight leaves. "
      "Write times as 14:30, or after midnight as 00:30+1, up to 23:59+1."
    </small>
  </RecordForm>
}
