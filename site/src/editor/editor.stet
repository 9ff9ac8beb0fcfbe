// The screen on which the day is entered.
import ./flights { Flights }

pub view Editor() {
  <section class="panel editor" aria-label="The day"><Flights/></section>
}
