// Values that are saved in the browser and shared by all tabs. A failed save is announced, and can
// be made good.
import json { Json }
import storage
import widgets/toasts

var unsaved_keys = Set<Text>()
var is_dismissed = false

pub live has_unsaved = not @unsaved_keys.is_empty()

// Stet's own notice would cover the bid buttons. A toast that has a button goes when its task
// stops, which is once all is saved.
task announce_failed_save {
  run while @has_unsaved and not @is_dismissed

  _ = await toasts.show_with_button(
    "Your changes couldn’t be saved on this device.",
    "OK",
    kind: :error,
    duration: 0s,
  )

  @is_dismissed = true
}

// `writer` is the slot for `key`. Its owner makes it, so that `stet accept` sees the key's name.
//
// If another tab saves while this one has unsaved changes, what it saved stands. `redo` is given
// that, and returns it with any of those changes that are still wanted.
pub helper kept<T: Json + Copy + Owned + Equal>(
  writer: storage.slot<T>,
  key: Str,
  default: T,
  redo: fn(T) -> T,
  on.outside_change,
) {
  // Once a slot's save has failed, it stops following other tabs. So this one only reads.
  live reader = storage.slot(key, default, on.outside_change: hear())
  var unsaved: T? = none
  var is_writing = false

  pub live stored = @reader.value
  pub live value = @unsaved else @stored
  pub live has_failed = @unsaved is not none
  pub live is_unreadable = @reader.is_unreadable

  // Takes in a save that this tab hasn't yet heard of.
  pub fn catch_up() { @reader.read_again() }

  // Makes the change to the newest value, and saves it along with any earlier one that failed.
  pub fn change<R: Owned>(make_change: pure fn(edit T) -> R) -> R {
    catch_up()
    var next = copy @value
    result = make_change(edit next)
    if @has_failed or next != @stored { write(next) }
    result
  }

  pub fn retry() {
    if @has_failed {
      change(_ => {})
    }
  }

  fn write(next: T) {
    writer.set(next)
    @is_writing = true
    catch_up()
    @is_writing = false
    hold(if writer.has_failed { next } else { none })
  }

  // A new failure brings the notice back, and one that merely goes on doesn't.
  fn hold(unsaved: T?) {
    if unsaved is none {
      _ = @unsaved_keys.swap_remove(key)
    } else if not @has_failed {
      @unsaved_keys.add(key)
      @is_dismissed = false
    }

    @unsaved = unsaved
  }

  fn hear() {
    if @is_writing { return }

    // Emptying the browser's storage is no reason to drop what's unsaved.
    if @has_failed and @reader.found is some(saved) {
      redone = redo(saved)
      hold(if redone == saved { none } else { redone })
    }

    on.outside_change()
  }
}
