// The setup that the page shows, and what follows from it. Every change goes through this file, so
// that it's saved and can be undone.
import storage
import extra/undo { History }
import ./rules/example { example }
import ./rules/plan
import ./rules/safety
import ./rules/setup { Setup }
import ./rules/streams

pub const storage_key = "dinghy-course"

// How many changes Undo can go back through.
const undo_depth = 200

live saved = storage.slot(storage_key, example, on.outside_change: forget_history())
var history = History<Setup>.new(undo_depth)

// What a drag has made of the setup so far. It isn't saved until the drag ends.
var draft: Setup? = none

pub live current = @draft else @saved.value
pub live race = plan.plan(@current)
pub live meetings = streams.meetings(@race)
pub live most_remote = safety.most_remote(@race, @current.safety_boat.station)
pub live is_unreadable = @saved.is_unreadable
pub live can_undo = @history.can_undo()
pub live can_redo = @history.can_redo()

// Shows what a change would do, in place of any earlier preview.
pub fn preview(make_change: fn(edit Setup)) {
  var next = @saved.value
  make_change(edit next)
  @draft = next
}

pub fn discard_preview() { @draft = none }

pub fn keep_preview() {
  next = @draft.take() else return
  if next == @saved.value { return }
  @history.record(@saved.value)
  @saved.set(next)
}

pub fn change(make_change: fn(edit Setup)) {
  preview(make_change)
  keep_preview()
}

pub fn undo() {
  var shown = copy @saved.value
  if @history.undo(edit shown) { restore(shown) }
}

pub fn redo() {
  var shown = copy @saved.value
  if @history.redo(edit shown) { restore(shown) }
}

fn restore(version: Setup) {
  @draft = none
  @saved.set(version)
}

// Undoing past another tab's change would erase it.
fn forget_history() {
  @draft = none
  @history.clear()
}
