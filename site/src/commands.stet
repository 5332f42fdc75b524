// The keyboard's shortcuts.
import widgets/shortcuts { Command }
import ./board { Side }
import ./game { Move }
import ./going_back
import ./playing
import ./session
import ./settings

pub type Action = bid(Side, Move) | take_back | toggle_hints

const usual: List<Command<Action>> = [
  Command { id: :bid(:red, :buy), label: "Buy", keys: "b" },
  Command { id: :bid(:red, :wait), label: "Let it drop", keys: "d" },
  Command { id: :take_back, label: "Take back", keys: "u" },
  Command { id: :toggle_hints, label: "Hints", keys: "h" },
]

// A friend has other keys, so that a key that's held down can't answer for both sides.
const for_friend: List<Command<Action>> = [
  Command { id: :bid(:blue, :buy), label: "Buy, as Blue", keys: "k" },
  Command { id: :bid(:blue, :wait), label: "Let it drop, as Blue", keys: "l" },
]

pub live all = if session.setup.is_person(:blue) { usual + for_friend } else { usual }

// Only a bid repeats while its key is held, since nothing restores what has been taken back.
pub fn run(chosen: Action, is_repeat: Bool) {
  if is_repeat and chosen is not :bid(_, _) { return }
  match chosen {
    :bid(side, move) => playing.bid(side, move)
    :take_back => going_back.take_back()
    :toggle_hints => if not session.is_book_closed { settings.toggle_hints() }
  }
}
