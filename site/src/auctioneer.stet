// What the auctioneer says.
import ./board { Side }
import ./game { Coins, Game, total_coins }
import ./record { Setup }

pub fn headline(setup: Setup, game: Game) -> Text {
  (name, is_you) = (setup.name(game.turn), setup.is_you(game.turn))
  match game.stage {
    :offered(_) if game.forced_move() == :wait => "Going down…"
    :offered(_) => if is_you { "Your call" } else { "{name}’s call" }
    :placing if not setup.is_person(game.turn) => "{name} buys!"
    :placing => if is_you { "Pick your stall" } else { "{name}, pick a stall" }
    :won => if is_you { "You win!" } else { "{name} wins!" }
  }
}

pub fn advice(setup: Setup, game: Game, price: Coins) -> Text {
  (name, rival) = (setup.name(game.turn), setup.whom(game.turn.rival()))
  match game.stage {
    :offered(_) if game.forced_move() == :wait => "Nobody can pay more than they hold."
    :offered(0) => "The price is down to nothing. {name} must take the placement."
    :offered(_) => {
      waiting = match game.after(:wait).forced_move() {
        none => "give {rival} the choice at {price - 1}"
        some(:buy) => "let {rival} have it for nothing"
        some(_) => "drop it to {price - 1}, which {rival} can’t pay"
      }

      "{name} can pay {rival} {price} for a stall, or {waiting}."
    }
    :placing =>
      "{name} paid {rival} {price.with_noun("coin", "coins")}, and can take any free stall."
    :won => "The {game.turn.name} stalls run unbroken from the boats to the street."
  }
}

// The most that's ever said to a side is when it holds every coin, so its rival can't pay.
pub fn longest_advice(setup: Setup, side: Side) -> Text {
  match side {
    :red => advice(setup, Game(setup.hall.width, total_coins), total_coins)
    :blue => advice(setup, Game(setup.hall.width, 0).after(:wait), total_coins - 1)
  }
}
