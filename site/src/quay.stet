// The body of the page, which shows either the game or its review.
import widgets/toasts
import ./auction { Auction }
import ./board { Stall }
import ./harbor { Harbor }
import ./record { Record }
import ./result { Result }
import ./review { Review }
import ./session
import ./settings

pub view Quay() {
  // The review is of one game, so any change to the game closes it.
  var reviewed: Record? = none

  if @reviewed == session.record and session.book is some(book) {
    <Review book={book} sales={session.sales} on.close={@reviewed = none}/>
  } else {
    <Play on.review={@reviewed = session.record}/>
  }
}

view Play(on.review) {
  game = session.game

  <Harbor
    game={game}
    placer={session.placer}
    shows_hints={settings.shows_hints}
    on.pick={pick(value)}
  />
  <section class="panel corner" aria-label="The auction">
    <Auction/>
    if game.stage == :won { <Result on.review={on.review()}/> }
  </section>
}

fn pick(stall: Stall) {
  if session.game.stage is :offered(_) { explain_auction() } else { session.place(stall) }
}

action explain_auction() {
  skip if running

  toasts.show("Buy the lot at the auction first, and then pick its stall.", duration: 4s)
  await sleep(4s)
}
