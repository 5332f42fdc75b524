// The notice that something couldn't be saved.
import test_tabs { BrowserTab }
import ./page_helpers { against_gannet, let_it_drop, open_game, start_game }

with test_tabs

fn shows_notice(tab: BrowserTab) -> Bool {
  tab.is_visible("Your changes couldn’t be saved on this device.")
}

fn fail_to_save_hints() -> BrowserTab {
  tab = open_game(against_gannet)
  tab.set_storage_full(true)
  tab.press("h")
  expect shows_notice(tab)
  tab.set_storage_full(false)
  let_it_drop(tab)
  tab
}

test "Hints that couldn't be saved are saved at the next move, and the notice goes" {
  tab = fail_to_save_hints()
  expect not shows_notice(tab)
  tab.reload()
  expect tab.is_checked("Hints")
}

test "a match that can't be saved is announced, once, though Hints failed before it" {
  tab = fail_to_save_hints()
  if shows_notice(tab) { tab.click("OK") }
  start_game(tab, ["Closed"])
  tab.set_storage_full(true)
  let_it_drop(tab)
  expect shows_notice(tab)
  tab.click("OK")
  let_it_drop(tab)
  expect not shows_notice(tab)
}
