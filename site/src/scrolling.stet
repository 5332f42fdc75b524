// Keeps the bid buttons where the player left them on the screen. Two things would move them.
//
// The market takes the focus for picking a stall, as the result does at the end, and that may
// scroll the page. So it's scrolled back for the next call, unless the player has scrolled since.
//
// The notes under the buttons change their length, and a page that's scrolled to its end would slip
// if it got shorter. So it's given a least height.
//
// auction.stet deals with a third, which is that the words above the buttons change their length.
import browser
import ./left_bids
import ./reviewing
import ./session
import ./settings

const double_tap_time = 600ms

// What the page shows. It's `blank` until it's first drawn, and `sold` while the market or the
// result has the focus.
type Scene = blank | review | bidding | sold

live scene: Scene = match session.game.stage {
  _ if reviewing.is_open => :review
  :offered(_) => :bidding
  :placing | :won => :sold
}

// What was last drawn, and how far down that left the page.
var last_scene = Scene.blank
var last_top = 0.0

// How far down the player has chosen to have the page, or none if there's no such place to keep.
var players_top: F64? = none

// The page's outermost element. It always reaches a window's height below the player's place, so
// the window can stay there however short the notes get.
pub view SteadyPage(children: view(), ...div) {
  <div
    style.min-height={if @players_top is some(top) and top > 0.0 { "calc({top}px + 100dvh)" }}
    ...
  >
    children()
  </div>
}

// Whether the page has just moved under a finger that may be about to tap again.
pub live is_settling = settle.running

// A left bid and Hints move no focus, but they change the notes under the buttons. So the player's
// place has to be known before those are drawn too, for the page's least height.
task keep_place {
  restart on session.record, reviewing.is_open, left_bids.current, settings.shows_hints

  // The change hasn't been drawn yet, so the page is still as the player had it.
  note_players_place()
  @last_scene = @scene
  await next_draw()
  if @scene == :bidding { scroll_back() }
  @last_top = window.scroll_y
}

fn note_players_place() {
  match (@last_scene, @scene) {
    // With no buttons before the change, or none after it, there's no place to keep.
    (:blank | :review, _) | (_, :review) => @players_top = none
    (:bidding, _) => @players_top = window.scroll_y

    // If the page is still where the focus took it, that wasn't the player's choice.
    (:sold, _) => if window.scroll_y != @last_top { @players_top = window.scroll_y }
  }
}

fn scroll_back() {
  if @players_top is some(top) and top != window.scroll_y {
    window.scroll(window.scroll_x, top)
    settle()
  }
}

action settle() {
  restart if running

  await sleep(double_tap_time)
}

// At another width the page is laid out afresh. A phone's height changes as its address bar hides.
task forget_place {
  loop {
    width = Window.size().0
    await Window.wait_for(["resize"])
    if Window.size().0 != width { @players_top = none }
  }
}
