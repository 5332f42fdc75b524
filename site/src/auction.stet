// The auctioneer's corner: the clock, what's happening, and the buttons to buy or wait.
import ./board { Side }
import ./book_keeper
import ./book_notes { BookNotes }
import ./dial { Dial }
import ./game { Coins, Game, total_coins }
import ./hints
import ./left_bids
import ./playing
import ./record { Setup }
import ./session
import ./settings

pub view Auction() {
  live starred: List<Coins> = if settings.shows_hints and book_keeper.book is some(book) {
    hints.winning_prices(book, session.game)
  } else {
    []
  }

  (setup, game, lot) = (session.setup, session.game, session.lot)

  <Dial
    opening={lot.opening}
    price={lot.price}
    starred={@starred}
    biddable={left_bids.biddable}
    bid={left_bids.current}
    on.bid={left_bids.toggle(value)}
    above="Lot {lot.number()}"
    below={if game.stage is :offered(_) { "Going down" } else { "Sold" }}
  />
  <div
    class="call side-{game.turn.name}"
    role="status"
    data-red={longest_advice(setup, :red)}
    data-blue={longest_advice(setup, :blue)}
  >
    <h2>{headline(setup, game)}</h2>
    <p>{advice(setup, game, lot.price)}</p>
  </div>
  if game.stage != :won {
    for side in Side.all {
      if setup.is_person(side) { <Paddle side={side} price={lot.price}/> }
    }
    if setup.rival is not none { <LeftBid/> }
    <BookNotes/>
  }
}

fn headline(setup: Setup, game: Game) -> Text {
  (name, is_you) = (setup.name(game.turn), setup.is_you(game.turn))
  match game.stage {
    :offered(_) if game.forced_move() == :wait => "Going down…"
    :offered(_) => if is_you { "Your call" } else { "{name}’s call" }
    :placing if not setup.is_person(game.turn) => "{name} buys!"
    :placing => if is_you { "Pick your stall" } else { "{name}, pick a stall" }
    :won => if is_you { "You win!" } else { "{name} wins!" }
  }
}

fn advice(setup: Setup, game: Game, price: Coins) -> Text {
  (name, rival) = (setup.name(game.turn), setup.whom(game.turn.rival()))
  match game.stage {
    :offered(_) if game.forced_move() == :wait => "Nobody can pay more than they hold."
    :offered(0) => "The price is down to nothing. {name} must take the placement."
    :offered(_) => {
      waiting = match game.after(:wait).forced_move() {
        none => "give {rival} the choice at {price - 1}"
        some(:buy) => "let {rival} have it for nothing"
        some(_) => "drop it to {price - 1}, which {rival} can’t pay"
      }

      "{name} can pay {rival} {price} for a stall, or {waiting}."
    }
    :placing =>
      "{name} paid {rival} {price.with_noun("coin", "coins")}, and can take any free stall."
    :won => "The {game.turn.name} stalls run unbroken from the boats to the street."
  }
}

// The most that's ever said to a side is when it holds every coin, so its rival can't pay.
fn longest_advice(setup: Setup, side: Side) -> Text {
  match side {
    :red => advice(setup, Game(setup.hall.width, total_coins), total_coins)
    :blue => advice(setup, Game(setup.hall.width, 0).after(:wait), total_coins - 1)
  }
}

// Each side has its own buttons, so that a double click can't answer for the other. They're never
// really disabled, since they would lose the keyboard's focus at every turn.
view Paddle(side: Side, price: Coins) {
  (may_buy, may_wait) = (playing.may_bid(side, :buy), playing.may_bid(side, :wait))

  <div class="paddle side-{side.name}" role="group" aria-label="{side.title}’s bid">
    <button class="buy" aria-disabled={not may_buy} on.click={playing.bid(side, :buy)}>
      if not may_buy { "Buy" } else if price == 0 { "Take it" } else { "Buy for {price}" }
    </button>
    <button class="wait" aria-disabled={not may_wait} on.click={playing.bid(side, :wait)}>
      "Let it drop"
    </button>
  </div>
}

view LeftBid() {
  <p class="left-bid">
    if left_bids.current is some(price) {
      "You’ll buy at {price}, if it gets there. "
      <button class="link" on.click={left_bids.toggle(price)}>"Withdraw"</button>
    } else if not left_bids.biddable.is_empty() {
      "Or press a red price on the clock to wait for it and buy."
    }
  </p>
}
