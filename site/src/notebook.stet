// The survey that's open, which is saved in the browser after every change.
import storage
import ./rules/assessment { assess }
import ./rules/example { example_block }
import ./rules/survey { Survey }

// A day's fieldwork mustn't be lost when a phone kills the browser, hence `:unsent`.
live store = storage.slot("survey", example_block(), area: :unsent)

pub live block = @store.value
pub live found = assess(@block)

pub fn change<R: Owned, E>(make_change: pure fn(edit Survey) -> R fails E) -> R fails E {
  @store.change(make_change)
}
