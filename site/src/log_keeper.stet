// The saved logbook, which all tabs share.
import storage
import ./logbook { Entry, Logbook }
import ./record { Record }

live saved = storage.slot("logbook", Logbook(), shows_notice: false)

pub live logbook = @saved.value

pub fn enter(record: Record) {
  entry = Entry { at: Clock.now(), record }
  @saved.change(it => it.enter(entry))
}
