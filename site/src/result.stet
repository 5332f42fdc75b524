// What's on offer once a game is over.
import ./board { Side }
import ./book_keeper
import ./findings
import ./replacing
import ./reviewing
import ./session

pub view Result(on.review) {
  <div class="stack">
    if book_keeper.book is not none {
      for side in Side.all {
        count = findings.mistake_count(reviewing.sales, side)
        <p class="tally side-{side.name}">
          <strong>{session.setup.name(side)}</strong>
          " {tally(count, session.game.winner() == side)}"
        </p>
      }
    }
    <button class="primary" autofocus disabled={book_keeper.book is none} on.click={on.review()}>
      "Review the game"
    </button>
    <button on.click={_ = await replacing.start(session.setup)}>"Play again"</button>
  </div>
}

fn tally(mistake_count: Int, has_won: Bool) -> Text {
  if mistake_count > 0 {
    return "gave up {mistake_count.with_noun("forced win", "forced wins")}."
  }

  if has_won { "never let a forced win slip." } else { "never had a forced win." }
}
