// The survey that's open, which is saved in the browser after every change.
import storage
import extra/undo
import ./rules/assessment { assess }
import ./rules/example { example_block }
import ./rules/survey { Survey }

var history = undo.History<Survey>.new(max_steps: 100)

// A day's fieldwork mustn't be lost when a phone kills the browser, hence `:unsent`.
live store =
  storage.slot("survey", example_block(), area: :unsent, on.outside_change: @history.clear())

pub live block = @store.value
pub live found = assess(@block)
pub live is_unreadable = @store.is_unreadable
pub live can_undo = @history.can_undo()
pub live can_redo = @history.can_redo()

pub fn change<R: Owned, E>(make_change: pure fn(edit Survey) -> R fails E) -> R fails E {
  before = copy @block
  outcome = @store.change(make_change)
  if @block != before { @history.record(before) }
  outcome
}

pub fn step_back() {
  var restored = copy @block
  if @history.undo(edit restored) { @store.set(restored) }
}

pub fn step_forward() {
  var restored = copy @block
  if @history.redo(edit restored) { @store.set(restored) }
}
