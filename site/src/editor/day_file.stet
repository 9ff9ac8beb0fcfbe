// Starting over, and keeping a day in a file. Undo brings back whatever any of these replaces.
import browser
import icons { Icon }
import json
import uploads
import widgets/dialog
import widgets/toasts
import ../desk
import ../rules/day { Day }
import ../rules/faults { Fault, SoundDay }
import ../sample

// `name` is what it's called in a sentence, and `news` is said once it has taken over.
data NewDay { day: SoundDay, name: Text, news: Text }

pub view DayButtons(on.blank) {
  var proposed: NewDay? = none

  fn propose(take day: SoundDay, name: Str, news: Str) {
    next = NewDay { day, name, news }
    is_expendable = desk.scenario.day == Day.empty() or desk.scenario.day == sample.day()
    if is_expendable { start(next) } else { @proposed = next }
  }

  fn start(take next: NewDay) {
    @proposed = none
    desk.start_over(next.day)
    toasts.show("{next.news} Undo brings back the one before.")
    if next.day == Day.empty() { on.blank() }
  }

  action open(file: File) {
    queue if running

    text = await Files.read_text(file)
    day = read(text else "") catch fault {
      toasts.show("That file wasn't opened. {fault.reason}", kind: :error, duration: 12s)
      return
    }

    name = "a day of {day.flights.size.with_noun("flight")}"
    propose(day, name, "Opened {name}.")
  }

  <div class="row">
    <button class="ghost" on.click={propose(Day.empty(), "a blank day", "Started a blank day.")}>
      <Icon name={icons.file_plus}/>"Blank day"
    </button>
    <button
      class="ghost"
      on.click={propose(sample.day(), "the sample day", "Loaded the sample day.")}
    >
      <Icon name={icons.cloud_fog}/>"Sample day"
    </button>
    <uploads.FileButton
      class="ghost"
      accept=".json"
      multiple={false}
      on.files={for file in value { open(file) }}
    >
      <Icon name={icons.folder_open}/>"Open…"
    </uploads.FileButton>
    <button class="ghost" on.click={download()}><Icon name={icons.download}/>"Download"</button>
  </div>
  if @proposed is some(next) {
    <Question name={next.name} on.accept={start(next)} on.close={@proposed = none}/>
  }
}

view Question(name: Str, on.accept, on.close) {
  <dialog.AlertDialog aria-labelledby="replace-day" on.close={on.close()}>
    <div class="stack">
      <h2 id="replace-day">"Replace this day?"</h2>
      <p>
        "It will give way to {name}. Undo can bring it back, with its moves, but not after a reload. "
        "A download keeps the day, without the moves that you're trying."
      </p>
      <footer class="row">
        <button on.click={on.close()}>"Cancel"</button>
        <button on.click={download()}><Icon name={icons.download}/>"Download it first"</button>
        <button class="danger" on.click={on.accept()}>"Replace it"</button>
      </footer>
    </div>
  </dialog.AlertDialog>
}

fn download() {
  Files.download(File([json.pretty(json.encode(desk.scenario.day))], "day.json"))
}

fn read(text: Str) -> Day {
  day = json.decode<Day>(text) catch error {
    fail Fault { reason: "It isn't a day of flights: {error}" }
  }

  faults.check(day)
  day
}
