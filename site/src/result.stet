// What's on offer once a game is over.
import ./board { Side }
import ./session

pub view Result(on.review) {
  <div class="stack">
    if session.book is not none {
      for side in Side.all {
        count = session.sales.sum(sale => sale.mistakes.count(mistake => mistake.game.turn == side))
        <p class="tally side-{side.name}">
          <strong>{session.setup.name(side)}</strong>
          if count == 0 {
            " never gave up a forced win."
          } else {
            " gave up {count.with_noun("forced win", "forced wins")}."
          }
        </p>
      }
    }
    <button class="primary" autofocus disabled={session.book is none} on.click={on.review()}>
      "Review the game"
    </button>
    <button on.click={session.start(session.setup)}>"Play again"</button>
  </div>
}
