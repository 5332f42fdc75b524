import ./auction { Auction }
import ./market { Market }
import ./purses { Purses }
import ./session

view Page() {
  game = session.game

  <div class="page light">
    <header>
      <hgroup>
        <h1>"Going Down at the Quay"</h1>
        <p>
          "Link your boats to your street. Every stall is sold by a falling price, and the buyer pays the rival."
        </p>
      </hgroup>
    </header>
    <main>
      <div class="panel harbor">
        <Market
          board={game.board}
          placer={if game.stage == :placing { game.turn } else { none }}
          on.pick={session.play(:place(value))}
        />
        <Purses game={game}/>
      </div>
      <div class="panel corner"><Auction/></div>
    </main>
  </div>
}
