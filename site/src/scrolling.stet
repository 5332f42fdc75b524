// Keeps the bid buttons where the player left them on the screen. The market takes the focus for
// picking a stall, as the result does at the end, and that may scroll the page. So this scrolls
// back for the next call, unless the player has scrolled since.
import browser
import ./game { Stage }
import ./left_bids
import ./reviewing
import ./session
import ./settings

const double_tap_time = 600ms

// How far down the player had the page at the last call, or has scrolled it since.
var home: F64? = none

// The stage that was last drawn, which is none for the review, and how far down the page then was.
var drawn_stage: Stage? = none
var drawn_top = 0.0

// The notes under the buttons change their length, and a page that's scrolled to its end would slip
// if it got shorter. So it has to reach a window's height below this.
pub live held_top: F64? = if @home is some(top) and top > 0.0 { top } else { none }

// Whether the page has just moved under a finger that may be about to tap again.
pub live is_settling = settle.running

// This starts before the change is drawn, so it first sees the page as the player had it.
task keep_place {
  restart on session.record, reviewing.is_open, left_bids.current, settings.shows_hints

  if reviewing.is_open or @drawn_stage is none {
    @home = none
  } else if @drawn_stage is some(:offered(_)) or window.scroll_y != @drawn_top {
    @home = window.scroll_y
  }

  @drawn_stage = if reviewing.is_open { none } else { session.game.stage }
  await next_draw()
  if @drawn_stage is some(:offered(_)) and @home is some(top) and top != window.scroll_y {
    window.scroll(window.scroll_x, top)
    settle()
  }

  @drawn_top = window.scroll_y
}

// At another width the page is laid out afresh. A phone's height changes as its address bar hides.
task forget_place {
  loop {
    width = Window.size().0
    await Window.wait_for(["resize"])
    if Window.size().0 != width { @home = none }
  }
}

action settle() {
  restart if running

  await sleep(double_tap_time)
}
