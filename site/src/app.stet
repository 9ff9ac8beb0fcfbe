import icons { Icon }
import widgets/dialog
import widgets/shortcuts
import widgets/tabs
import widgets/toasts
import widgets/tooltips
import ./commands { Action, Help, commands, go_back, go_forward }
import ./desk
import ./editor/editor { Editor }
import ./explore/explore { Explore }
import ./finder { Finder }
import ./rules/doubts
import ./unread_day { UnreadDay }

table Screen | label: Str {
  explore    | "Explore"
  editor     | "Edit the day"
}

var screen = Screen.explore
var shows_help = false
var listener = shortcuts.Listener()

fn run(wanted: Action) {
  match wanted {
    :back => go_back()
    :forward => go_forward()
    :find => Window.focus("finder")
    :undo => desk.undo()
    :redo => desk.redo()
    :help => @shows_help = true
  }
}

fn show_flight(number: Int) {
  desk.center(number)
  @screen = :explore
}

view Page() {
  <div class="app" on.keydown={if @listener.press(event, commands) is some(wanted) { run(wanted) }}>
    <header class="top dark">
      <h1><Icon name={icons.plane_takeoff}/>"Why This Flight Is Late"</h1>
      <tabs.Tabs
        id="screens"
        aria-label="Screens"
        items={Screen.all}
        selected={@screen}
        on.select={@screen = value}
      >
        view label(each) { {each.label} }
      </tabs.Tabs>
      <div class="finder"><Finder on.pick={show_flight(value)}/></div>
      <div class="tools">
        <UndoButtons/>
        <button class="ghost icon" aria-label="Help" data-tip="Help" on.click={@shows_help = true}>
          <Icon name={icons.circle_question_mark}/>
        </button>
      </div>
    </header>
    <main>
      <UnreadDay/>
      <Doubts/>
      <tabs.Panel id="screens">
        match (@screen, desk.centered) {
          (:editor, _) => <Editor/>
          (:explore, some(at)) => <Explore at={at}/>
          (:explore, none) => <NoFlights/>
        }
      </tabs.Panel>
    </main>
    if @shows_help { <Help on.close={@shows_help = false}/> }
    <dialog.ConfirmDialog/>
    <toasts.ToastList/>
    <tooltips.Tooltips/>
  </div>
}

view UndoButtons() {
  <button
    class="ghost icon"
    aria-label="Undo"
    data-tip="Undo"
    disabled={not desk.can_undo}
    on.click={desk.undo()}
  >
    <Icon name={icons.undo_2}/>
  </button>
  <button
    class="ghost icon"
    aria-label="Redo"
    data-tip="Redo"
    disabled={not desk.can_redo}
    on.click={desk.redo()}
  >
    <Icon name={icons.redo_2}/>
  </button>
}

view Doubts() {
  live found = doubts.find(desk.untouched.day)

  if @found.is_empty() { return }

  <div class="doubts" role="status">
    <b>"This day can't be flown as it's entered, so its forecast may mislead."</b>
    <ul>
      for index, doubt in @found key index { <li>{doubt}</li> }
    </ul>
  </div>
}

view NoFlights() {
  <div class="panel no-flights">
    <Icon name={icons.plane}/>
    <h2>"No flights yet"</h2>
    <p class="muted">"Enter an aircraft, a crew and some flights. Then make something go wrong."</p>
    <button class="primary" on.click={@screen = :editor}>"Enter the day"</button>
  </div>
}
