// All the coins in one row, with Red's on the left and Blue's on the right.
import ./board { Side }
import ./game { Coins, Game, total_coins }
import ./needs { Need, hopeless, need_of }
import ./record { Setup }

// `red_need` is none until the price book is ready.
pub view Purses(setup: Setup, game: Game, red_need: Need?) {
  <section class="purses" aria-label="Purses">
    for side in Side.all {
      <p class="purse side-{side.name}">
        <strong>{setup.name(side)}</strong>
        <span class="held">{game.purse(side).with_noun("coin", "coins")}</span>
        if game.stage != :won and red_need is some(need) {
          <NeedNote
            need={need_of(side, need)}
            held={game.purse(side)}
            verb={if setup.is_you(side) { "need" } else { "needs" }}
          />
        }
      </p>
    }
    <div class="coins" aria-hidden="true">
      for coin in 0..total_coins {
        <span
          class="coin"
          class.side-red={coin < game.red_coins}
          class.side-blue={coin >= game.red_coins}
        ></span>
      }
      if red_need is some(need) and 0 < need < hopeless {
        <span class="mark" style.left="{100.0 * F64(need) / F64(total_coins)}%"></span>
      }
    </div>
  </section>
}

view NeedNote(need: Need, held: Coins, verb: Str) {
  <span class="need" class.met={held >= need}>
    if held >= need {
      "{verb} {need} to force a win"
    } else if need == hopeless {
      "no purse is enough"
    } else {
      "{verb} {need}"
    }
  </span>
}
