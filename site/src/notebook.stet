// The survey that's open, which is saved in the browser after every change.
import storage
import extra/undo
import ./rules/assessment { assess }
import ./rules/example { example_block }
import ./rules/face { Entry }
import ./rules/geometry { Outline, Spot }
import ./rules/mending
import ./rules/survey { PlotId, Survey }
import ./rules/walls { Stretch, Wall }
import ./rules/years { Year }

var history = undo.History<Survey>.new(max_steps: 100)

// A day's fieldwork mustn't be lost when a phone kills the browser, hence `:unsent`.
live store =
  storage.slot("survey", example_block(), area: :unsent, on.outside_change: @history.clear())

pub live block = @store.value
pub live found = assess(@block)
pub live is_unreadable = @store.is_unreadable
pub live can_undo = @history.can_undo()
pub live can_redo = @history.can_redo()

// The text of each survey that couldn't be read and that the browser still keeps, latest first.
pub var unreadable_texts = List<Text>()

live other_tabs = storage.watch("survey", on.outside_change: find_unreadable())

task follow_unreadable {
  restart on @is_unreadable

  find_unreadable()
}

// At its next save, the slot moves such a text to "survey.unread", or "survey.unread.2" and so on.
fn find_unreadable() {
  var keys = Storage.keys(:unsent).filter(key => key.starts_with("survey.unread"))
  keys.sort_by(key => (key.size, key[..]))
  if @is_unreadable { keys.push("survey") }
  @unreadable_texts = Set.of(keys.reversed().filter_map(key => Storage.get(:unsent, key))).keys()
}

// Faces, memories, outlines, checks and confirmations are changed by the functions below this one.
// It's proved that nothing passed to this function changes any of those, or removes a plot.
pub fn change<R: Owned, E>(make_change: pure fn(edit Survey) -> R fails E) -> R fails E {
  save(it => it.amend(make_change))
}

pub fn enter(stretch: Stretch, entry: Entry) {
  save(it => it.enter(stretch.owner, stretch.span, entry))
}

pub fn see_as_it_was(stretch: Stretch) { save(it => it.see_as_it_was(stretch.owner, stretch.span)) }

pub fn mark_done(wall: Wall) -> Bool { save(it => mending.mark_done(edit it, wall)) }

pub fn place(id: PlotId, outline: Outline, agreed: [Spot]) {
  save(it => it.place(id, outline, agreed: agreed))
}

pub fn remove(id: PlotId, agreed: [Spot]) { save(it => it.remove(id, agreed: agreed)) }

pub fn confirm(wall: Wall) { save(it => it.confirm(wall)) }

pub fn check(id: PlotId) { save(it => it.check(id)) }

pub fn start_year(closing: Year, year: Year) { save(it => it.start_year(closing, year)) }

pub fn open(next: Survey) { save(it => it = copy next) }

fn save<R: Owned, E>(make_change: pure fn(edit Survey) -> R fails E) -> R fails E {
  before = copy @block
  outcome = @store.change(make_change)
  if @block != before { @history.record(before) }
  outcome
}

pub fn step_back() {
  var restored = copy @block
  if @history.undo(edit restored) { @store.set(restored) }
}

pub fn step_forward() {
  var restored = copy @block
  if @history.redo(edit restored) { @store.set(restored) }
}
