// The saved logbook, which all tabs share.
import storage
import widgets/dialog
import widgets/toasts
import ./clerk
import ./keeping { kept }
import ./logbook { Backlog, Entry, Logbook }
import ./record { Record }

const key = "logbook"
const default = Logbook()

live slot = storage.slot(key, default, shows_notice: false)
live saved = kept<Backlog>(@slot, key, default)

pub live logbook = @saved.value

// A match gets its slips in the same save if it can, so that no other tab has a reason to write.
pub fn enter(record: Record) {
  var entry = Entry { at: Clock.now(), record }
  if clerk.latest_book is some(book) { entry.add_slips(book) }
  @saved.change(it => it.enter(entry))
}

live awaits_latest_book =
  clerk.latest_book is some(book) and @logbook.entries.any(entry => entry.awaits_book(book.width))

task add_slips {
  run while @awaits_latest_book

  book = clerk.latest_book else return
  @saved.change(it => it.add_slips(book))
}

pub fn clear() {
  is_sure = await dialog.confirm(
    "Clear the logbook?",
    detail: "That empties the list and the score, for good.",
    accept: "Clear",
    is_destructive: true,
  )

  if not is_sure { return }

  // A clearing has to know what was saved when it was made, in case it's redone later.
  @saved.catch_up()
  stored = @saved.stored
  @saved.change(it => it.clear(stored))
}

// Only saving a change moves the old text to "logbook.unread", where a reload won't announce it.
task announce_unreadable {
  if not @saved.is_unreadable { return }
  toasts.show("Your logbook couldn’t be read, so this is a new one.", duration: 10s)
  @saved.change(it => it.replace_unreadable())
}

// A match that couldn't be saved would otherwise stay only in this tab until the next was entered.
pub fn retry_save() { @saved.retry() }
