import icons { Icon }
import site
import ./new_game { NewGame }
import ./auction { Auction }
import ./market { Market }
import ./purses { Purses }
import ./session

const config = site.Config { base: "./", wasm: ["site/src/solver"] }

var is_setting_up = false

view Page() {
  game = session.game

  <div class="page light">
    <header>
      <hgroup>
        <h1>"Going Down at the Quay"</h1>
        <p>
          "Link your boats to your street. Every stall is sold by a falling price, and the buyer pays the rival."
        </p>
      </hgroup>
      <button on.click={@is_setting_up = true}><Icon name={icons.fish}/>"New game"</button>
    </header>
    if session.has_solver_failed {
      <p class="alert danger" role="alert">
        "The price book couldn’t be loaded. Reload the page to try again."
      </p>
    }
    <main>
      <div class="panel harbor">
        <Market
          board={game.board}
          placer={
            if game.stage == :placing and session.setup.is_person(game.turn) {
              game.turn
            } else {
              none
            }
          }
          on.pick={session.play(:place(value))}
        />
        <Purses setup={session.setup} game={game}/>
      </div>
      <div class="panel corner"><Auction/></div>
    </main>
    if @is_setting_up {
      <NewGame
        current={session.setup}
        on.start={
          session.start(value)
          @is_setting_up = false
        }
        on.close={@is_setting_up = false}
      />
    }
  </div>
}
