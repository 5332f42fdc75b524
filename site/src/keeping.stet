// A value that's saved in the browser and shared by all tabs, and that recovers from a failed save.
import json { Json }
import storage

// `writer` is the slot for `key`. Its owner makes it, so that `stet accept` sees the key's name.
//
// If another tab saves while this one has unsaved changes, what it saved stands. `redo` is given
// that, and returns it with any of those changes that are still wanted.
pub helper kept<T: Json + Copy + Owned + Equal>(
  writer: storage.slot<T>,
  key: Str,
  default: T,
  redo: fn(T) -> T,
  on.outside_change,
) {
  // Once a slot's save has failed, it stops following other tabs. So this one only reads.
  live reader = storage.slot(key, default, on.outside_change: hear())
  var unsaved: T? = none
  var is_writing = false

  pub live stored = @reader.value
  pub live value = @unsaved else @stored
  pub live has_failed = @unsaved is not none
  pub live is_unreadable = @reader.is_unreadable

  // Takes in a save that this tab hasn't yet heard of.
  pub fn catch_up() { @reader.read_again() }

  // Makes the change to the newest value, and saves it along with any earlier one that failed.
  pub fn change<R: Owned>(make_change: pure fn(edit T) -> R) -> R {
    catch_up()
    var next = copy @value
    result = make_change(edit next)
    if @has_failed or next != @stored { write(next) }
    result
  }

  pub fn retry() {
    if @has_failed {
      change(_ => {})
    }
  }

  fn write(next: T) {
    writer.set(next)
    @is_writing = true
    catch_up()
    @is_writing = false
    @unsaved = if writer.has_failed { next } else { none }
  }

  fn hear() {
    if @is_writing { return }

    // Emptying the browser's storage is no reason to drop what's unsaved.
    if @has_failed and @reader.found is some(saved) {
      redone = redo(saved)
      @unsaved = if redone == saved { none } else { redone }
    }

    on.outside_change()
  }
}
