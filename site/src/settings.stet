import json { Json }
import storage
import ./keeping { kept }

data Settings { shows_hints: Bool = false }
Settings is Json

live slot = storage.slot("settings", Settings {}, shows_notice: false)
live saved = kept(@slot, "settings", Settings {}, redo: newer => newer)

pub live shows_hints = @saved.value.shows_hints
pub live has_save_failed = @saved.has_failed

pub fn toggle_hints() { @saved.change(it => it.shows_hints = not it.shows_hints) }
