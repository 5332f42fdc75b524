import json { Json }
import storage

data Settings { shows_hints: Bool = false }
Settings is Json

live saved = storage.slot("settings", Settings {})

pub live shows_hints = @saved.value.shows_hints

pub fn toggle_hints() { @saved.change(it => it.shows_hints = not it.shows_hints) }
