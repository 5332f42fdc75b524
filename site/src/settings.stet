import json { Json }
import storage
import ./draft { Plain }
import ./keeping { kept }

data Settings { shows_hints: Bool = false }
Settings is Json

const key = "settings"
const default = Settings {}

live slot = storage.slot(key, default, shows_notice: false)
live saved = kept<Plain<Settings>>(@slot, key, default)

pub live shows_hints = @saved.value.shows_hints

pub fn toggle_hints() {
  @saved.change(it => it.edited.shows_hints = not it.edited.shows_hints)
}

pub fn retry_save() { @saved.retry() }
