// A saved day that couldn't be read. Its text is on offer until the controller discards it.
import browser
import icons { Icon }
import json
import storage
import widgets/dialog
import ./desk { storage_key }

// Before it saves over such a text, the desk's slot copies it to a key that begins like this. There
// may be several. If there's no room for the copy, it doesn't save.
const aside_prefix = "{storage_key}.unread"

fn aside_keys() -> List<Text> {
  Storage.keys(:local).filter(it => it.starts_with(aside_prefix))
}

pub view UnreadDay() {
  var unread = Set<Text>()
  live other_tabs = storage.watch(storage_key, on.outside_change: look())

  task follow_desk {
    restart on desk.is_unreadable

    look()
  }

  fn look() {
    var keys = aside_keys()
    if desk.is_unreadable { keys.push(storage_key) }
    @unread = Set.of(keys.filter_map(key => Storage.get(:local, key)))
  }

  action discard(text: Text) {
    skip if running

    is_sure = await dialog.confirm(
      "Discard the day that couldn't be read?",
      detail: "Undo won't bring it back.",
      accept: "Discard",
      is_destructive: true,
    )

    if not is_sure { return }
    for key in aside_keys() {
      if Storage.get(:local, key) == text { _ = Storage.set(:local, key, none) }
    }

    _ = Storage.set_if_unchanged(:local, storage_key, text, json.encode(desk.scenario))
    look()
  }

  for text in @unread {
    <div class="unread" role="alert">
      <p>
        <b>"The saved day couldn't be read."</b>
        " Its text is kept in this browser until you discard it."
      </p>
      <button on.click={Files.download(File([text], "unread-day.txt"))}>
        <Icon name={icons.download}/>"Download its text"
      </button>
      <button class="ghost" on.click={discard(text)}>"Discard it…"</button>
    </div>
  }
}
