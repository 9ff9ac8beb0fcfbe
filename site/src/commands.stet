// The keyboard's shortcuts, and the help that lists them.
import widgets/dialog
import widgets/shortcuts { Command }
import ./desk
import ./rules/causes { causes, downstream }

pub type Action = back | forward | find | undo | redo | help

pub const commands = [
  Command { id: Action.back, label: "Go back to the flight that delays this one", keys: "[" },
  Command { id: Action.forward, label: "Go on to the next flight that it delays", keys: "]" },
  Command { id: Action.find, label: "Find a flight", keys: "/" },
  Command { id: Action.undo, label: "Undo", keys: "mod+z" },
  Command { id: Action.redo, label: "Redo", keys: "mod+shift+z" },
  Command { id: Action.help, label: "Show this help", keys: "?" },
]

pub fn go_back() {
  at = desk.centered else return
  center_on(causes(desk.forecast, at).filter_map(link => link.source()).first())
}

pub fn go_forward() {
  center_on(downstream(desk.forecast, desk.centered else return).first())
}

fn center_on(position: Size?) {
  desk.center(desk.forecast.day.flights[position else return].number)
}

pub view Help(on.close) {
  <dialog.Dialog aria-labelledby="help" on.close={on.close()}>
    <div class="stack">
      <h2 id="help">"How it works"</h2>
      <p>
        "A flight leaves at the latest of its scheduled time and the times that its aircraft, its "
        "crew and any passengers it's held for are ready, once any disruption has ended. Whichever "
        "is latest is the cause. If several tie, they're all causes, and mending just one gains nothing."
      </p>
      <p>
        "A crew's first flight also waits for its start. A flight that lands after its crew's end is "
        "out of hours. It still flies here, but it's marked, and no suggestion puts a flight there."
      </p>
      <p>
        "Swaps and releases are trials. They sit on top of the day that you entered, and you can take "
        "any of them back, until “Keep these moves” makes them part of it. It's all saved in this browser."
      </p>
      <shortcuts.Sheet commands={commands}/>
      <footer><button class="primary" on.click={on.close()}>"Close"</button></footer>
    </div>
  </dialog.Dialog>
}
