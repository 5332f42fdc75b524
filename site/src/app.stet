import icons { Icon }
import router
import site
import widgets/dialog
import widgets/shortcuts
import widgets/toasts
import ./auction_clock  // Nothing calls it, but its task starts with the page.
import ./clerk { Clerk }
import ./commands
import ./going_back
import ./help { Help }
import ./log_keeper
import ./log_pages { LogPages }
import ./new_game { NewGame }
import ./quay { Quay }
import ./replacing
import ./scrolling { SteadyPage }
import ./session
import ./settings
import ./share { Copier, CopyByHand }

const config = site.Config { base: "./", wasm: ["site/src/solver"] }

with Clerk = clerk.InWorker {}
with Copier = share.ToClipboard {}

// No game is saved without first checking that another tab hasn't moved.
claim never uses Storage.set except [
  session.save, settings.toggle_hints, log_keeper.enter, log_keeper.add_slips, log_keeper.clear,
  log_keeper.announce_unreadable, log_keeper.retry_save, settings.retry_save,
]

var is_setting_up = false
var shows_help = false
var shows_logbook = false
var listener = shortcuts.Listener()

// The page has no other use for a fragment, so any is taken for a link, even a stub of one.
task follow_link {
  restart on router.fragment()

  if router.fragment().is_empty() { return }

  // A pasted link arrives as Back does, which would decline a question that was asked at once. On a
  // new page, this also lets an unreadable save be announced before it's replaced.
  await sleep(1ms)
  if await replacing.open_link(router.fragment()) == :done {
    (@is_setting_up, @shows_help, @shows_logbook) = (false, false, false)
    share.put_away()
  }

  // A path that starts with two slashes can't be an Href, so that page goes by its folder.
  router.replace(Href.on_this_site(router.url.cut('#').0) else "./")
}

view Page() {
  <SteadyPage
    class="page light"
    on.keydown={
      if @listener.press(event, commands.all) is some(chosen) { commands.run(chosen, event.repeat) }
    }
  >
    <header>
      <hgroup>
        <h1>"Going Down at the Quay"</h1>
        <p>
          "Link your boats to your street. Each stall is auctioned, and the buyer pays the rival."
        </p>
      </hgroup>
      <nav aria-label="Game">
        <Tool
          icon={icons.undo_2}
          label="Take back"
          disabled={going_back.before_last_choice is none}
          on.click={going_back.take_back()}
        />
        <Tool icon={icons.link} label="Copy link" on.click={await share.copy_link()}/>
        <Tool icon={icons.book_open} label="Logbook" on.click={@shows_logbook = true}/>
        <Tool icon={icons.info} label="How to play" on.click={@shows_help = true}/>
        <Tool icon={icons.circle_plus} label="New game" on.click={@is_setting_up = true}/>
      </nav>
    </header>
    <main><Quay/></main>
    <toasts.ToastList/>
    if @shows_help { <Help on.close={@shows_help = false}/> }
    if @shows_logbook { <LogPages on.close={@shows_logbook = false}/> }
    if share.uncopied is some(address) { <CopyByHand address={address}/> }
    if @is_setting_up {
      <NewGame
        current={session.setup}
        on.start={if await replacing.start(value) != :canceled { @is_setting_up = false }}
        on.close={@is_setting_up = false}
      />
    }
    <dialog.ConfirmDialog/>
  </SteadyPage>
}

view Tool(icon: icons.Drawing, label: Str, ...button) {
  <button class="ghost" aria-label={label} ...>
    <Icon name={icon}/><span class="words">{label}</span>
  </button>
}
