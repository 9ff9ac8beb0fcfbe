// What's on the controller's desk: the scenario, what follows from it, and the flight that's
// centered. Other files can change these only by calling the functions here.
import storage
import extra/undo
import ./rules/causes
import ./rules/clock { LateMinute }
import ./rules/day { Day }
import ./rules/faults { Fault, SoundDay }
import ./rules/forecast { Forecast }
import ./rules/keeping { kept_day }
import ./rules/moves { Move }
import ./rules/scenario { Scenario }
import ./sample

pub const storage_key = "scenario"

// Undo would erase another tab's work, so it starts afresh when that tab saves.
live store =
  storage.slot(storage_key, Scenario { day: sample.day() }, on.outside_change: forget_history())

var history = undo.History<Scenario>.new(max_steps: 200)

// The disruption whose end was the last thing to change. More of the same joins that step of Undo.
var sliding: Text? = none

var chosen_number: Int = sample.evening_flight

// This changes whenever a flight is centered, even if it's the one that already was.
pub var times_centered = 0

pub live is_unreadable = @store.is_unreadable
pub live scenario = @store.value
pub live outcome = @scenario.play()
pub live forecast = @outcome.forecast
pub live origins = causes.origins(@forecast)

// The day as it would go with none of the moves.
pub live untouched = Forecast.as_scheduled(@scenario.day)

// The position of the centered flight. If the chosen one isn't in the day, the latest stands in.
pub live centered: Size? = @forecast.day.position_of(@chosen_number)
  else @forecast.day.position_of(try @forecast.legs.max_by(leg => leg.delay())?.flight.number)

pub live can_undo = @history.can_undo()
pub live can_redo = @history.can_redo()

pub fn center(number: Int) {
  @chosen_number = number
  @times_centered += 1
}

pub fn follow_renumbering(was: Int?, now: Int) {
  if was == @chosen_number { center(now) }
}

pub fn try_move(move: Move) { change(it => it.add(move)) }
pub fn take_back(index: Size) { change(it => _ = it.moves.remove(index)) }
pub fn take_back_all() { change(it => it.moves.clear()) }

pub fn keep_moves() {
  change(it => it = Scenario { day: kept_day(it.day, it.play().forecast) })
}

// If the change would leave a fault, this fails with it, and the day stays as it was.
pub fn edit_day(make_change: fn(edit Day) fails Fault) {
  edit_day_and_moves((day, _) => make_change(edit day))
}

// Moves name flights, aircraft and crews, so a change to one of those may change them too.
pub fn edit_day_and_moves(make_change: fn(edit Day, edit List<Move>) fails Fault) {
  var day: Day = copy @store.value.day, moves = copy @store.value.moves
  make_change(edit day, edit moves)
  faults.check(day)
  change(it => it = Scenario { day: copy day, moves: copy moves })
}

pub fn start_over(take day: SoundDay) {
  change(it => it = Scenario { day: copy day })
  @chosen_number = sample.evening_flight
}

pub fn end_disruption(name: Str, until: LateMinute) {
  var next = copy @store.value
  index = next.day.disruptions.find_where(it => it.name == name) else return
  if next.day.disruptions[index].until == until { return }
  next.day.disruptions[index].until = until
  if @sliding == name { @store.set(next) } else { change(it => it = copy next) }
  @sliding = name
}

pub fn undo() {
  @sliding = none
  var earlier = copy @store.value
  if @history.undo(edit earlier) { @store.set(earlier) }
}

pub fn redo() {
  @sliding = none
  var later = copy @store.value
  if @history.redo(edit later) { @store.set(later) }
}

fn forget_history() {
  @history.clear()
  @sliding = none
}

fn change(make_change: fn(edit Scenario)) {
  @sliding = none
  var next = copy @store.value
  @history.change(edit next, make_change)
  @store.set(next)
}
