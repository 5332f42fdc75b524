// All the coins in one row, with Red's on the left and Blue's on the right.
import ./board { Side }
import ./game { Game, total_coins }
import ./record { Setup }

pub view Purses(setup: Setup, game: Game) {
  <section class="purses" aria-label="Purses">
    for side in Side.all {
      <p class="purse side-{side.name}">
        <strong>{setup.name(side)}</strong>
        <span class="held">{game.purse(side).with_noun("coin", "coins")}</span>
      </p>
    }
    <div class="coins" aria-hidden="true">
      for coin in 0..total_coins {
        <span
          class="coin"
          class.side-red={coin < game.red_coins}
          class.side-blue={coin >= game.red_coins}
        ></span>
      }
    </div>
  </section>
}
