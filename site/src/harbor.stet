// One position, as the market with the purses under it.
import ./board { Side, Stall }
import ./book_keeper
import ./game { Game }
import ./hints
import ./market { Market }
import ./purses { Purses }
import ./session

pub view Harbor(
  game: Game,
  placer: Side?,
  shows_hints: Bool,
  chosen: (Side, Stall)? = none,
  on.pick: Stall,
) {
  live stall_hints: Map<Stall, hints.StallHint> = if shows_hints
      and book_keeper.book is some(book) {
    hints.for_stalls(book, game)
  } else {
    Map()
  }

  <div class="panel harbor">
    <Market
      board={game.board}
      placer={placer}
      chosen={chosen}
      tags={@stall_hints}
      on.pick={on.pick(value)}
    />
    if book_keeper.has_solver_failed {
      <p class="alert danger" role="alert">
        "The price book couldn’t be loaded. Reload the page to try again."
      </p>
    }
    <Purses setup={session.setup} game={game} red_need={book_keeper.book?.need(game, :red)}/>
  </div>
}
