// A draft is a saved value with this tab's changes. It's only kept if those can't be saved.
import json { Json }

pub trait Draft: Copy + Owned {
  type Value: Json + Copy + Owned + Equal

  // A draft with no changes yet.
  of(saved: Self.Value) -> Self uses nothing

  // What the tab shows, and tries to save.
  value(self) -> read Self.Value uses nothing

  // What another tab has saved stands. This gives that, with any changes that are still wanted.
  rebased(self, saved: Self.Value) -> Self uses nothing
}

// A draft whose changes are all dropped when another tab saves.
pub data Plain<T> { edited: T }

pub Plain<T: Json + Copy + Owned + Equal> is Draft {
  Value = T

  fn of(saved: T) -> Plain<T> { Plain { edited: saved } }
  fn value(self) -> read T { @edited }
  fn rebased(self, saved: T) -> Plain<T> { Plain { edited: saved } }
}
