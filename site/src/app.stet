import icons { Icon }
import site
import widgets/toasts
import ./new_game { NewGame }
import ./quay { Quay }
import ./session

const config = site.Config { base: "./", wasm: ["site/src/solver"] }

var is_setting_up = false

view Page() {
  <div class="page light">
    <header>
      <hgroup>
        <h1>"Going Down at the Quay"</h1>
        <p>
          "Link your boats to your street. Every stall is sold by a falling price, and the buyer pays the rival."
        </p>
      </hgroup>
      <nav aria-label="Game">
        <Tool
          icon={icons.undo_2}
          label="Take back"
          disabled={session.record.last_choice() is none}
          on.click={session.take_back()}
        />
        <Tool icon={icons.fish} label="New game" on.click={@is_setting_up = true}/>
      </nav>
    </header>
    if session.has_solver_failed {
      <p class="alert danger" role="alert">
        "The price book couldn’t be loaded. Reload the page to try again."
      </p>
    }
    <main><Quay/></main>
    <toasts.ToastList/>
    if @is_setting_up {
      <NewGame
        current={session.setup}
        on.start={
          session.start(value)
          @is_setting_up = false
        }
        on.close={@is_setting_up = false}
      />
    }
  </div>
}

view Tool(icon: icons.Drawing, label: Str, ...button) {
  <button class="ghost" aria-label={label} ...>
    <Icon name={icon}/><span class="words">{label}</span>
  </button>
}
