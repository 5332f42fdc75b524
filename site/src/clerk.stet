// The clerk works out the price book for the page. It's a port so that a test can make it fail.
import tasks
import worker
import ./board { Width }
import ./book { Book }

pub var latest_book: Frozen<Book>? = none

pub port Clerk {
  work_out(width: Width) within forever -> finished | not_loaded
}

pub data InWorker {}

pub InWorker is Clerk {
  fn work_out(self, width: Width) -> Clerk.work_out {
    // Running out of memory is a panic, which would otherwise end the caller without an answer.
    outcome = await tasks.isolated(() => await worker.run(() => Book(width))) catch _ { none }
    finished = outcome else return :not_loaded
    clerk.latest_book = Frozen.of(finished)
    :finished
  }
}
