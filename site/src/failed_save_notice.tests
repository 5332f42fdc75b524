// The notice that something couldn't be saved.
import json
import random
import test_tabs { BrowserTab, css, wait }
import ./logbook { Logbook }
import ./page_helpers {
  against_gannet, answer, clear_logbook, friends, is_asking, let_it_drop, open_game, open_two_wins,
  price, purses, shows_save_notice, start_game,
}

with test_tabs

test "a failed save is announced until that's dismissed, or a save works" {
  tab = open_game(friends)
  tab.set_storage_full(true)
  tab.click("Buy for 12")
  wait(60s)
  expect shows_save_notice(tab)
  if each(true, false) { tab.click("OK") } else { tab.set_storage_full(false) }
  tab.click("B2, free")
  wait(1s)
  expect tab.count(css(".toast")) == 0
}

test "a logbook that can't be saved says so" {
  tab = open_two_wins()
  tab.set_storage_full(true)
  clear_logbook(tab)
  expect shows_save_notice(tab) and tab.count(css(".toast")) == 1
}

fn fail_to_save_hints() -> BrowserTab {
  tab = open_game(against_gannet)
  tab.set_storage_full(true)
  tab.press("h")
  expect shows_save_notice(tab)
  tab.set_storage_full(false)
  let_it_drop(tab)
  tab
}

test "Hints that couldn't be saved are saved at the next move, and the notice goes" {
  tab = fail_to_save_hints()
  expect not shows_save_notice(tab)
  tab.reload()
  expect tab.is_checked("Hints")
}

test "a match that can't be saved is announced, once, though Hints failed before it" {
  tab = fail_to_save_hints()
  if shows_save_notice(tab) { tab.click("OK") }
  start_game(tab, ["Closed"])
  tab.set_storage_full(true)
  let_it_drop(tab)
  expect shows_save_notice(tab)
  tab.click("OK")
  let_it_drop(tab)
  expect not shows_save_notice(tab)
}

type Thing = game | logbook | hints
type Step = drop | toggle_hints | open_game | closed_game | dismiss | fill_or_empty

// A plain list of what's unsaved, and of when the README says that the notice shows. It shares no
// code with the page.
data Model {
  is_full: Bool = false,
  unsaved: Set<Thing> = Set(),
  shows_notice: Bool = false,
  shows_hints: Bool = false,
  matches: Int = 0,
}

fn Model.save(edit self, thing: Thing) {
  if not @is_full {
    _ = @unsaved.swap_remove(thing)
  } else if not @unsaved.has(thing) {
    @unsaved.add(thing)
    @shows_notice = true
  }
}

fn Model.move(edit self) {
  @save(:game)
  if not @is_full { @unsaved = Set() }
}

fn perform(tab: BrowserTab, step: Step, edit model: Model) {
  match step {
    :drop => {
      tab.press("d")
      model.move()
    }
    :toggle_hints => if tab.is_enabled("Hints") {
      tab.press("h")
      model.shows_hints = not model.shows_hints

      // Changing it back leaves nothing to save.
      if not model.unsaved.swap_remove(:hints) { model.save(:hints) }
    }
    :open_game | :closed_game => {
      start_game(tab, [if step == :open_game { "Open" } else { "Closed" }])
      if is_asking(tab) {
        answer(tab, true)
        model.matches += 1
        model.save(:logbook)
      }

      model.move()
    }
    :dismiss => if model.shows_notice {
      tab.click("OK")
      model.shows_notice = false
    }
    :fill_or_empty => {
      model.is_full = not model.is_full
      tab.set_storage_full(model.is_full)
    }
  }

  if model.unsaved.is_empty() { model.shows_notice = false }
  wait(5s)
}

test "the notice tells of each new failure, in any order, and goes just when all is saved" {
  set_time_limit(180s)
  var dice = random.new(each(1..=6)), model = Model {}
  tab = open_game(against_gannet)
  for _ in 0..40 {
    perform(tab, Step.all[dice.below(Step.all.size)], edit model)
    expect shows_save_notice(tab) == model.shows_notice
  }

  // One move with room is enough to save it all.
  tab.set_storage_full(false)
  tab.press("d")
  wait(5s)
  shown = (price(tab), purses(tab))
  expect not shows_save_notice(tab)
  tab.reload()
  expect (price(tab), purses(tab)) == shown and tab.is_checked("Hints") == model.shows_hints
  expect json.decode<Logbook>(tab.stored(:local, "logbook") else "\{}").entries.size
    == model.matches
}
