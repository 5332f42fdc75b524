// Values that are saved in the browser and shared by all tabs. A failed save is announced, and can
// be made good.
import storage
import widgets/toasts
import ./draft { Draft }

var unsaved_keys = Set<Text>()
var is_dismissed = false

pub live has_unsaved = not @unsaved_keys.is_empty()

// Stet's own notice would cover the bid buttons. A toast that has a button goes when its task
// stops, which is once all is saved.
task announce_failed_save {
  run while @has_unsaved and not @is_dismissed

  _ = await toasts.show_with_button(
    "Your changes couldn’t be saved on this device.",
    "OK",
    kind: :error,
    duration: 0s,
  )

  @is_dismissed = true
}

// `writer` is a slot with this `key` and `default`. Its owner has to make it, since the check that
// no saved key is lost only sees a key that's a constant where the slot is made.
pub helper kept<D: Draft>(
  writer: storage.slot<D.Value>,
  key: Str,
  default: D.Value,
  on.outside_change,
) {
  // Once a slot's save has failed, it stops following other tabs. So this one only reads.
  live reader = storage.slot(key, default, on.outside_change: hear())

  // The reader hears the writer's saves just as it does another tab's. This tells them apart.
  var is_writing = false

  // This is none unless the last save failed.
  var unsaved: D? = none

  pub live stored = @reader.value
  pub live value = if @unsaved is some(draft) { draft.value() } else { @stored }
  pub live is_unreadable = @reader.is_unreadable
  live has_failed = @unsaved is not none

  // Takes in a save that this tab hasn't yet heard of.
  pub fn catch_up() { @reader.read_again() }

  // Makes the change to the newest value, and saves it along with any earlier one that failed.
  pub fn change<R: Owned>(make_change: pure fn(edit D) -> R) -> R {
    catch_up()
    var draft = copy @unsaved else D.of(@stored)
    result = make_change(edit draft)
    if @has_failed or draft.value() != @stored {
      hold(if write(draft.value()) { none } else { draft })
    }

    result
  }

  pub fn retry() {
    if not @has_failed { return }

    // Catching up may leave nothing to save.
    catch_up()
    if @has_failed and write(@value) { hold(none) }
  }

  // Returns false if the browser refuses.
  fn write(value: D.Value) -> Bool {
    writer.set(value)
    @is_writing = true
    catch_up()
    @is_writing = false
    not writer.has_failed
  }

  // A new failure brings the notice back, and one that merely goes on doesn't.
  fn hold(take unsaved: D?) {
    if unsaved is none {
      _ = @unsaved_keys.swap_remove(key)
    } else if not @has_failed {
      @unsaved_keys.add(key)
      @is_dismissed = false
    }

    @unsaved = unsaved
  }

  fn hear() {
    if @is_writing { return }

    // Emptying the browser's storage is no reason to drop what's unsaved.
    if @unsaved is some(draft) and @reader.found is some(saved) {
      rebased = draft.rebased(saved)
      hold(if rebased.value() == saved { none } else { rebased })
    }

    on.outside_change()
  }
}
