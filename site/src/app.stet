import icons { Icon }
import site
import widgets/toasts
import ./board { Stall }
import ./new_game { NewGame }
import ./auction { Auction }
import ./harbor { Harbor }
import ./settings
import ./session

const config = site.Config { base: "./", wasm: ["site/src/solver"] }

var is_setting_up = false

fn pick(stall: Stall) {
  if session.game.stage is :offered(_) { explain_auction() } else { session.play(:place(stall)) }
}

action explain_auction() {
  skip if running

  toasts.show("Buy the lot at the auction first, and then pick its stall.", duration: 4s)
  await sleep(4s)
}

view Page() {
  game = session.game
  is_picking = game.stage == :placing and session.setup.is_person(game.turn)

  <div class="page light">
    <header>
      <hgroup>
        <h1>"Going Down at the Quay"</h1>
        <p>
          "Link your boats to your street. Every stall is sold by a falling price, and the buyer pays the rival."
        </p>
      </hgroup>
      <nav aria-label="Game">
        <Tool
          icon={icons.undo_2}
          label="Take back"
          disabled={session.record.last_choice() is none}
          on.click={session.take_back()}
        />
        <Tool icon={icons.fish} label="New game" on.click={@is_setting_up = true}/>
      </nav>
    </header>
    if session.has_solver_failed {
      <p class="alert danger" role="alert">
        "The price book couldn’t be loaded. Reload the page to try again."
      </p>
    }
    <main>
      <Harbor
        game={game}
        placer={if is_picking { game.turn } else { none }}
        shows_hints={settings.shows_hints}
        on.pick={pick(value)}
      />
      <div class="panel corner"><Auction/></div>
    </main>
    <toasts.ToastList/>
    if @is_setting_up {
      <NewGame
        current={session.setup}
        on.start={
          session.start(value)
          @is_setting_up = false
        }
        on.close={@is_setting_up = false}
      />
    }
  </div>
}

view Tool(icon: icons.Drawing, label: Str, ...button) {
  <button class="ghost" aria-label={label} ...>
    <Icon name={icon}/><span class="words">{label}</span>
  </button>
}
