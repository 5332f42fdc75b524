import icons { Icon }
import site
import ./new_game { NewGame }
import ./auction { Auction }
import ./harbor { Harbor }
import ./settings
import ./session

const config = site.Config { base: "./", wasm: ["site/src/solver"] }

var is_setting_up = false

view Page() {
  game = session.game
  is_picking = game.stage == :placing and session.setup.is_person(game.turn)

  <div class="page light">
    <header>
      <hgroup>
        <h1>"Going Down at the Quay"</h1>
        <p>
          "Link your boats to your street. Every stall is sold by a falling price, and the buyer pays the rival."
        </p>
      </hgroup>
      <button on.click={@is_setting_up = true}><Icon name={icons.fish}/>"New game"</button>
    </header>
    if session.has_solver_failed {
      <p class="alert danger" role="alert">
        "The price book couldn’t be loaded. Reload the page to try again."
      </p>
    }
    <main>
      <Harbor
        game={game}
        placer={if is_picking { game.turn } else { none }}
        shows_hints={settings.shows_hints}
        on.pick={session.play(:place(value))}
      />
      <div class="panel corner"><Auction/></div>
    </main>
    if @is_setting_up {
      <NewGame
        current={session.setup}
        on.start={
          session.start(value)
          @is_setting_up = false
        }
        on.close={@is_setting_up = false}
      />
    }
  </div>
}
