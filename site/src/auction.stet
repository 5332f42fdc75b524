// The auctioneer's corner: the clock, what's happening, and the buttons to buy or wait.
import ./auctioneer { advice, headline, longest_advice }
import ./board { Side }
import ./book_keeper
import ./book_notes { BookNotes }
import ./dial { Dial }
import ./game { Coins, Game }
import ./hints
import ./left_bids
import ./playing
import ./record { Setup }
import ./session
import ./settings

pub view Auction() {
  live starred: List<Coins> = if settings.shows_hints and book_keeper.book is some(book) {
    hints.winning_prices(book, session.game)
  } else {
    []
  }

  (setup, game, lot) = (session.setup, session.game, session.lot)

  <Dial
    opening={lot.opening}
    price={lot.price}
    starred={@starred}
    biddable={left_bids.biddable}
    bid={left_bids.current}
    on.bid={left_bids.toggle(value)}
    above="Lot {lot.number()}"
    below={if game.stage is :offered(_) { "Going down" } else { "Sold" }}
  />
  <Call setup={setup} game={game} price={lot.price}/>
  if game.stage != :won {
    for side in Side.all {
      if setup.is_person(side) { <Paddle side={side} price={lot.price}/> }
    }
    if setup.rival is not none { <LeftBid/> }
    <BookNotes/>
  }
}

// The words are just above the bid buttons, and mustn't move those or run under them. So they
// always get the room of each side's longest advice, which the style sheet lays out unseen behind
// them.
view Call(setup: Setup, game: Game, price: Coins) {
  <div
    class="call side-{game.turn.name}"
    role="status"
    data-longest-red-advice={longest_advice(setup, :red)}
    data-longest-blue-advice={longest_advice(setup, :blue)}
  >
    <h2>{headline(setup, game)}</h2>
    <p>{advice(setup, game, price)}</p>
  </div>
}

// Each side has its own buttons, so that a double click can't answer for the other. They're never
// really disabled, since they would lose the keyboard's focus at every turn.
view Paddle(side: Side, price: Coins) {
  (may_buy, may_wait) = (playing.may_bid(side, :buy), playing.may_bid(side, :wait))

  <div class="paddle side-{side.name}" role="group" aria-label="{side.title}’s bid">
    <button class="buy" aria-disabled={not may_buy} on.click={playing.bid(side, :buy)}>
      if not may_buy { "Buy" } else if price == 0 { "Take it" } else { "Buy for {price}" }
    </button>
    <button class="wait" aria-disabled={not may_wait} on.click={playing.bid(side, :wait)}>
      "Let it drop"
    </button>
  </div>
}

view LeftBid() {
  <p class="left-bid">
    if left_bids.current is some(price) {
      "You’ll buy at {price}, if it gets there. "
      <button class="link" on.click={left_bids.toggle(price)}>"Withdraw"</button>
    } else if not left_bids.biddable.is_empty() {
      "Or press a red price on the clock to wait for it and buy."
    }
  </p>
}
