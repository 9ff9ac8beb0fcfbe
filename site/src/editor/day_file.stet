// Starting over, and keeping a day in a file. Undo brings back whatever any of these replaces.
import browser
import icons { Icon }
import json
import uploads
import widgets/toasts
import ../desk
import ../rules/day { Day }
import ../rules/faults { Fault }
import ../sample

pub view DayButtons(on.blank) {
  <div class="row">
    <button
      class="ghost"
      on.click={
        start(Day.empty(), "Started a blank day.")
        on.blank()
      }
    >
      <Icon name={icons.file_plus}/>"Blank day"
    </button>
    <button class="ghost" on.click={start(sample.day(), "Loaded the sample day.")}>
      <Icon name={icons.cloud_fog}/>"Sample day"
    </button>
    <uploads.FileButton
      class="ghost"
      accept=".json"
      multiple={false}
      on.files={for file in value { open(file) }}
    >
      <Icon name={icons.folder_open}/>"Open…"
    </uploads.FileButton>
    <button class="ghost" on.click={download()}><Icon name={icons.download}/>"Download"</button>
  </div>
}

fn start(take day: faults.SoundDay, news: Str) {
  desk.start_over(day)
  toasts.show("{news} Undo brings back the one before.")
}

fn download() {
  Files.download(File([json.pretty(json.encode(desk.scenario.day))], "day.json"))
}

action open(file: File) {
  queue if running

  text = await Files.read_text(file)
  day = read(text else "") catch fault {
    toasts.show("That file wasn't opened. {fault.reason}", kind: :error, duration: 12s)
    return
  }

  start(day, "Opened a day of {day.flights.size.with_noun("flight")}.")
}

fn read(text: Str) -> Day {
  day = json.decode<Day>(text) catch error {
    fail Fault { reason: "It isn't a day of flights: {error}" }
  }

  faults.check(day)
  day
}
