import icons { Icon }
import widgets/toasts
import widgets/tooltips
import ./desk
import ./explore/explore { Explore }

view Page() {
  <div class="app">
    <header class="top dark">
      <h1><Icon name={icons.plane_takeoff}/>"Why This Flight Is Late"</h1>
      <div class="tools">
        <button
          class="ghost icon"
          aria-label="Undo"
          data-tip="Undo"
          disabled={not desk.can_undo}
          on.click={desk.undo()}
        >
          <Icon name={icons.undo_2}/>
        </button>
        <button
          class="ghost icon"
          aria-label="Redo"
          data-tip="Redo"
          disabled={not desk.can_redo}
          on.click={desk.redo()}
        >
          <Icon name={icons.redo_2}/>
        </button>
      </div>
    </header>
    <main>
      if desk.centered is some(at) { <Explore at={at}/> }
    </main>
    <toasts.ToastList/>
    <tooltips.Tooltips/>
  </div>
}
