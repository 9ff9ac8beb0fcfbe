// The screen on which a delay is followed.
import ../desk
import ./headline { Headline }

pub view Explore() {
  at = desk.centered else return

  <div class="explore">
    <section class="panel" aria-label="The centered flight"><Headline at={at}/></section>
  </div>
}
