import icons { Icon }
import widgets/tooltips
import ./explore/explore { Explore }

view Page() {
  <div class="app">
    <header class="top">
      <h1><Icon name={icons.plane_takeoff}/>"Why This Flight Is Late"</h1>
    </header>
    <main><Explore/></main>
    <tooltips.Tooltips/>
  </div>
}
