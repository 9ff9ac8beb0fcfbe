// The table and the form that every kind of record is edited with.
import fields
import icons { Icon }
import extra/data_table { Column, DataTable }
import widgets/dialog
import widgets/toasts
import ../desk
import ../rules/day { Day }

// The record that a form is open on. It has no `original` while it's being added.
pub data Editing<T: Owned> { original: T? }

// `name_of` tells a row from the others, as in "flight 405". A column that `also_shows` a field
// draws that one, and only sorts by its own.
pub view Records<T: fields.Fields + Owned + Copy>(
  rows: List<T>,
  name_of: fn(T) -> Text,
  columns: List<Column>,
  noun: Str,
  about: Str,
  can_add: Bool = true,
  on.add,
  on.edit: T,
  on.remove: T,
) {
  live all_columns = columns + [data_table.actions_column("Actions", width: 96)]
  live table = data_table.table(rows, name_of, @all_columns, is_paged: false)

  <p class="muted">{about}</p>
  <DataTable
    table={@table}
    label={about}
    empty="None yet."
    style.max-height="max(20rem, 100dvh - 21rem)"
  >
    view buttons() {
      <button class="primary" disabled={not can_add} on.click={on.add()}>
        <Icon name={icons.plus}/>"Add {noun}"
      </button>
    }
    view cell(row, field) {
      if field == "actions" {
        <span class="row-buttons">
          <button
            class="ghost icon small"
            aria-label="Edit {name_of(row)}"
            data-tip="Edit"
            on.click={on.edit(row)}
          >
            <Icon name={icons.pencil}/>
          </button>
          <button
            class="ghost icon small"
            aria-label="Remove {name_of(row)}"
            data-tip="Remove"
            on.click={on.remove(row)}
          >
            <Icon name={icons.trash_2}/>
          </button>
        </span>
      } else if @table.column_for(field)?.also_shows.first() is some(shown) {
        for each in fields.values(row) key each.name {
          if each.name == shown { {each.text} }
        }
      } else {
        {@table.cell_text(row, field)}
      }
    }
  </DataTable>
}

pub fn remove(name: Str, make_change: fn(edit Day)) {
  desk.edit_day(make_change) catch fault {
    toasts.show("Can't remove {name}. {fault.reason}", kind: :warning)
    return
  }

  toasts.show("Removed {name}. Undo brings it back.")
}

// A click outside doesn't close it, so a half-filled form isn't lost by accident.
pub view RecordForm(title: Str, problem: Str?, children: view(), on.save, on.close) {
  <dialog.AlertDialog class="record" aria-label={title} on.close={on.close()}>
    <form on.submit={on.save()}>
      <h2>{title}</h2>
      <div class="fields">children()</div>
      if problem is some(reason) { <p class="alert danger" role="alert">{reason}</p> }
      <footer>
        <button type="button" on.click={on.close()}>"Cancel"</button>
        <button class="primary">"Save"</button>
      </footer>
    </form>
  </dialog.AlertDialog>
}
