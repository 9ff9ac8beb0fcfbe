import extra/data_table { column }
import ../desk
import ../rules/day { Crew, Gap }
import ../rules/edits
import ./entries { filled, read_name }
import ./records { Editing, RecordForm, Records }

const columns = [column("name", "Name"), column("changeover", "Between flights (min)")]

fn name_of(crew: Crew) -> Text { "crew {crew.name}" }

pub view Crews() {
  var editing: Editing<Crew>? = none

  <Records
    rows={desk.scenario.day.crews}
    name_of={name_of}
    columns={columns}
    noun="a crew"
    about="A crew needs time after each landing, whether or not it changes aircraft."
    on.add={@editing = Editing { original: none }}
    on.edit={@editing = Editing { original: value }}
    on.remove={records.remove(name_of(value), day => day.crews.retain(it => it != value))}
  />
  if @editing is some(editing) {
    <CrewForm key={editing.original?.name} original={editing.original} on.close={@editing = none}/>
  }
}

view CrewForm(original: Crew?, on.close) {
  var name: Text = original?.name else ""
  var changeover: Gap? = original?.changeover else 35
  var problem: Text? = none

  fn save() {
    crew = Crew { name: read_name(@name), changeover: filled(@changeover) }
    desk.edit_day(day => edits.put_crew(edit day, original, crew))
    on.close()
  }

  <RecordForm
    title={original.map(it => "Crew {it.name}") else "A new crew"}
    problem={@problem}
    on.save={save() catch fault { @problem = fault.reason }}
    on.close={on.close()}
  >
    <label>"Name" <input required value={edit @name}/></label>
    <label>
      "Minutes needed between flights"
      <input required inputmode="numeric" value={edit @changeover}/>
    </label>
  </RecordForm>
}
