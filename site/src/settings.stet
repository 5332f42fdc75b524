import json { Json }
import storage
import ./keeping { kept }

data Settings { shows_hints: Bool = false }
Settings is Json

live slot = storage.slot("settings", Settings {}, shows_notice: false)
live saved = kept(@slot, "settings", Settings {}, redo: newer => newer)

pub live shows_hints = @saved.value.shows_hints

pub fn toggle_hints() { @saved.change(it => it.shows_hints = not it.shows_hints) }

pub fn retry_save() { @saved.retry() }
