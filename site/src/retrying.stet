// Trying again to save the logbook and Hints. The game needs no such help, since each move saves
// all of it.
import ./keeping
import ./log_keeper
import ./settings

// Another tab may save the logbook just after its move, so this one first gives it time to.
const least_delay = 400ms

// A third tab may be waiting too, so each adds a random part of this, and they don't save together.
const delay_spread = 400ms

pub fn retry_now() {
  log_keeper.retry_save()
  settings.retry_save()
}

// This is for after another tab's move, which shows that there may be room again.
pub action retry_soon() {
  restart if running

  if not keeping.has_unsaved { return }
  await sleep(least_delay + 1ms * Random.below(delay_spread.ms()))
  retry_now()
}
