import widgets/dialog
import ./game { total_coins }
import ./record { Hall, Setup }
import ./rival { Rival }

const least_share = 4
const most_share = total_coins - least_share

pub view NewGame(current: Setup, on.start: Setup, on.close) {
  // A link's game may have begun with a share that isn't offered here.
  var draft = Setup { ..current, red_coins: current.red_coins.clamp(least_share, most_share) }

  <dialog.Dialog aria-label="Set up a game" on.close={on.close()}>
    <form on.submit={on.start(@draft)}>
      <h2>"A new morning at the quay"</h2>
      <fieldset>
        <legend>"Your rival"</legend>
        for rival in Rival.all {
          <Choice
            group="rival"
            title={rival.title}
            detail={rival.manner}
            is_chosen={@draft.rival == rival}
            on.choose={@draft.rival = rival}
          />
        }
        <Choice
          group="rival"
          title="A friend"
          detail="Red and Blue share this screen."
          is_chosen={@draft.rival is none}
          on.choose={@draft.rival = none}
        />
      </fieldset>
      <fieldset>
        <legend>"The market"</legend>
        for hall in Hall.all {
          <Choice
            group="hall"
            title={hall.title}
            detail="Red needs {hall.red_need} coins to force a win."
            is_chosen={@draft.hall == hall}
            on.choose={@draft.hall = hall}
          />
        }
      </fieldset>
      <fieldset>
        <legend>"The price book"</legend>
        <Choice
          group="book"
          title="Open"
          detail="It shows each need."
          is_chosen={not @draft.is_closed}
          on.choose={@draft.is_closed = false}
        />
        <Choice
          group="book"
          title="Closed"
          detail="You judge each price."
          is_chosen={@draft.is_closed}
          on.choose={@draft.is_closed = true}
        />
      </fieldset>
      <label>
        "How the {total_coins} coins are shared"
        <input type="range" min={least_share} max={most_share} value={edit @draft.red_coins}/>
      </label>
      <p class="shares">
        <span class="side-red">"{@draft.name(:red)}: {@draft.red_coins}"</span>
        <span class="side-blue">"{@draft.name(:blue)}: {total_coins - @draft.red_coins}"</span>
      </p>
      <footer>
        <button type="button" on.click={on.close()}>"Cancel"</button>
        <button class="primary">"Open the market"</button>
      </footer>
    </form>
  </dialog.Dialog>
}

view Choice(group: Literal, title: Str, detail: Str, is_chosen: Bool, on.choose) {
  <label class="choice">
    <input
      type="radio"
      name={group}
      aria-label={title}
      checked={is_chosen}
      on.change={on.choose()}
    />
    <span><strong>{title}</strong><small>{detail}</small></span>
  </label>
}
