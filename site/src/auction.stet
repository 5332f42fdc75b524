// The auctioneer's corner: the clock, what's happening, and the buttons to buy or wait.
import ./board { Side }
import ./dial { Dial }
import ./game { Coins, Game, Move }
import ./session

pub view Auction() {
  live lot = session.lots[session.lots.size - 1]
  game = session.game

  <Dial
    opening={@lot.opening}
    price={@lot.price}
    above="Lot {@lot.number()}"
    below={if game.stage is :offered(_) { "Going down" } else { "Sold to {game.turn.title}" }}
  />
  <div class="call side-{game.turn.name}" role="status">
    <h2>{headline(game)}</h2>
    <p>{advice(game, @lot.price)}</p>
  </div>
  if game.stage != :won {
    for side in Side.all { <Paddle side={side} price={@lot.price}/> }
  }
}

fn headline(game: Game) -> Text {
  match game.stage {
    :offered(_) if game.forced_move() == :wait => "Going down…"
    :offered(_) => "{game.turn.title}’s call"
    :placing => "{game.turn.title}, pick a stall"
    :won => "{game.turn.title} wins!"
  }
}

fn advice(game: Game, price: Coins) -> Text {
  (side, rival) = (game.turn.title, game.turn.rival().title)
  match game.stage {
    :offered(_) if game.forced_move() == :wait => "The clock skips a price that its side can’t pay."
    :offered(0) => "The price is down to nothing, so {side} must take the placement."
    :offered(_) =>
      "Pay {rival} {price} to place a stall, or let {rival} have the choice at {price - 1}."
    :placing => "{side} paid {rival} {price.with_noun("coin", "coins")}, and takes any free stall."
    :won => "{side}’s stalls run unbroken from the boats to the street."
  }
}

// Each side has its own buttons, so that a double click can't answer for the other. They're never
// really disabled, since they would lose the keyboard's focus at every turn.
view Paddle(side: Side, price: Coins) {
  fn may(move: Move) -> Bool {
    session.game.turn == side and session.game.allows(move) and session.game.allows(:buy)
  }

  <div class="paddle side-{side.name}" role="group" aria-label="{side.title}’s bid">
    <button
      class="buy"
      aria-disabled={not may(:buy)}
      on.click={if may(:buy) { session.play(:buy) }}
    >
      if not may(:buy) { "Buy" } else if price == 0 { "Take it" } else { "Buy for {price}" }
    </button>
    <button
      class="wait"
      aria-disabled={not may(:wait)}
      on.click={if may(:wait) { session.play(:wait) }}
    >
      "Let it drop"
    </button>
  </div>
}
