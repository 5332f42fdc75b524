// The body of the page, which shows either the game or its review.
import widgets/toasts
import ./auction { Auction }
import ./board { Stall }
import ./book_keeper
import ./harbor { Harbor }
import ./playing
import ./result { Result }
import ./review { Review }
import ./reviewing
import ./scrolling
import ./session
import ./settings

pub view Quay() {
  if reviewing.is_open and book_keeper.book is some(book) {
    <Review key={session.record} book={book} sales={reviewing.sales} on.close={reviewing.close()}/>
  } else {
    <Play/>
  }
}

view Play() {
  game = session.game

  <Harbor
    game={game}
    placer={playing.placer}
    shows_hints={settings.shows_hints}
    on.pick={pick(value)}
  />
  <section class="panel corner" class.settling={scrolling.is_settling} aria-label="The auction">
    <Auction/>
    if game.stage == :won { <Result on.review={reviewing.open()}/> }
  </section>
}

fn pick(stall: Stall) {
  if session.game.stage is :offered(_) { explain_auction() } else { playing.place(stall) }
}

action explain_auction() {
  skip if running

  toasts.show("Buy the lot at the auction first, and then pick its stall.", duration: 4s)
  await sleep(4s)
}
