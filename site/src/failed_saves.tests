// What becomes of a change that the browser refuses to save. When the page says so is tested in
// failed_save_notice.tests.
import json
import random
import test_tabs { BrowserTab, css, open_tab, wait }
import ./logbook { Entry, Logbook }
import ./page_helpers {
  against_gannet, answer, before_last_stall, blue_wins_in_four, clear_logbook, friends,
  gannet_match, give_up_for, given_up, headline, let_it_drop, logged, open_game,
  open_match_under_way, open_two_wins, pip_match, price, purses, record_of, red_wins_in_four,
  rival_name, scores, shows_save_notice, start_game, store_game, won_against_pip,
}
import ./record { Setup }

with test_tabs

const lost = "Mar 1, 2027 | Old Gannet | 3 × 3 | 12 | Lost | 0 | "

fn drop_to_the_end(tab: BrowserTab) {
  while not headline(tab).contains("win") {
    if tab.count(css(".wait[aria-disabled=false]")) > 0 { tab.click("Let it drop") }
    wait(2s)
  }
}

// Chromium has room for this many characters of keys and values. Stet uses about 100 for each slot,
// under keys that a test doesn't see.
const quota = 5 * 1024 * 1024

fn leave_room_for(tab: BrowserTab, characters: Int) {
  used = tab.stored_keys(:local).sum(key => key.size + (tab.stored(:local, key) else "").size)
  tab.store(:local, "filler", "x".repeat(quota - used - "filler".size - characters))
}

test "the game goes on when the browser can't save it" {
  tab = open_game(friends)
  tab.set_storage_full(true)
  tab.click("Buy for 12")
  tab.click("B2, free")
  expect tab.is_visible("B2, Red")
  tab.click("New game")
  tab.click("Open the market")
  expect tab.is_visible("B2, free")
}

test "a match that couldn't be saved is counted once, after a reload or when saving works again" {
  whole = record_of(pip_match, red_wins_in_four)
  tab = open_game(against_gannet)
  store_game(tab, before_last_stall(whole))
  tab.set_storage_full(true)
  tab.click("A1, free")
  expect shows_save_notice(tab)
    and tab.count(css(".toast")) == 1
    and logged(tab) == [won_against_pip]
  tab.set_storage_full(false)
  if each(true, false) {
    tab.click("Play again")
  } else {
    tab.reload()
    tab.click("A1, free")
  }

  wait(1s)
  expect tab.count(css(".toast")) == 0 and logged(open_tab("/")) == [won_against_pip]
}

test "a tab whose logbook didn't fit adds its match to another tab's, and goes on saving" {
  set_time_limit(180s)
  tab = open_game(gannet_match)
  other = open_tab("/")
  let_it_drop(tab)
  leave_room_for(tab, 250)
  give_up_for(tab, "Pip")
  tab.click("OK")
  expect tab.stored(:local, "logbook") is none and other.is_visible("Pip")
  tab.store(:local, "filler", none)
  let_it_drop(other)
  give_up_for(other, "Old Gannet")
  other.close()
  drop_to_the_end(tab)
  for _ in 0..2 {
    rows = logged(tab)
    expect rows.size == 3 and rows[0].starts_with(lost)
    expect scores(tab) == ["Pip | 3 × 3 | 0 | 0 | 1", "Old Gannet | 3 × 3 | 0 | 1 | 1"]
    tab.reload()
    wait(2s)
  }
}

test "a match that two tabs gave up counts once, or not at all if the logbook is then cleared" {
  set_time_limit(120s)
  is_cleared = each(false, true)
  tab = open_game(gannet_match)
  other = open_tab("/")
  let_it_drop(tab)
  tab.set_storage_full(true)
  give_up_for(tab, "Pip")
  tab.click("OK")
  tab.set_storage_full(false)
  let_it_drop(other)
  give_up_for(other, "Old Gannet")
  if is_cleared { clear_logbook(other) }
  other.close()
  earlier: List<Text> = if is_cleared { [] } else { [given_up] }
  expect logged(tab) == earlier
  drop_to_the_end(tab)
  for _ in 0..2 {
    rows = logged(tab)
    expect rows[0].starts_with(lost) and rows[1..] == earlier
    expect scores(tab) == ["Old Gannet | 3 × 3 | 0 | 1 | {earlier.size}"]
    tab.reload()
    wait(2s)
  }
}

test "a tab drops its unsaved moves for another tab's, and saves again from there" {
  tab = open_game(friends, [(2, 4), (4, 7)])
  other = open_tab("/")
  while price(tab) != "10" {
    tab.click(css(".wait[aria-disabled=false]"))
    wait(1s)
  }

  tab.set_storage_full(true)
  tab.click("Buy for 10")
  tab.click("C3, free")
  tab.click("OK")
  wait(2s)
  tab.set_storage_full(false)
  other.click(css(".side-red .wait"))
  wait(2s)
  for shown in [tab, other] {
    expect headline(shown) == "Blue’s call" and price(shown) == "9" and shown.is_visible("Lot 3")
    expect purses(shown) == ["14 coins", "10 coins"]
  }

  tab.click(css(".side-blue .wait"))
  tab.reload()
  expect headline(tab) == "Red’s call" and price(tab) == "8"
}

// Bids, and gives up the match for one with these coins. Returns the coins that it began with.
fn give_up_for_coins(tab: BrowserTab, coins: Int) -> Text {
  tab.press("d")
  tab.click("New game")
  given_up_coins = tab.value(css("input[type=range]"))
  tab.type(css("input[type=range]"), "{coins}")
  tab.click("Open the market")
  answer(tab, true)
  given_up_coins
}

fn logged_coins(tab: BrowserTab) -> List<Text> {
  logged(tab).map(row => "{row.split_text(" | ").list()[3]}").sorted()
}

fn position(tab: BrowserTab) -> List<Text> { purses(tab) + [price(tab), headline(tab)] }

// No two of these matches start with the same coins, so that tells them apart. `due` has each that
// a tab has given up since the last clearing, whether or not that could be saved.
test "whenever storage fills, a move with room brings all tabs together, with each match once" {
  set_time_limit(400s)
  var dice = random.new(each(1, 2, 3, 4)), due = Set<Text>(), is_full = false, coins = 4
  tabs = [open_game(Setup { ..gannet_match, red_coins: 20 }), open_tab("/")]
  while coins < 20 {
    if dice.below(2) == 0 { is_full = not is_full }
    tab = tabs[dice.below(2)]
    tab.set_storage_full(is_full)
    if not is_full and dice.below(5) == 0 and not logged(tab).is_empty() {
      clear_logbook(tab)
      due = Set()
      expect tabs.all(shown => logged(shown) == [])
      continue
    }

    due.add(give_up_for_coins(tab, coins))
    coins += 1
    wait(10s)
    if is_full { continue }
    fresh = open_tab("/")
    for shown in [fresh, tabs[0], tabs[1]] {
      expect position(shown) == position(tab)
      expect logged_coins(shown) == due.keys().sorted()
    }

    fresh.close()
  }
}

test "a match that one tab gave up and another lost counts as first saved" {
  set_time_limit(120s)
  tab = open_match_under_way()
  tab.set_storage_full(true)
  give_up_for(tab, "Pip")
  tab.set_storage_full(false)

  // Another tab played it out, and this one was frozen until then.
  whole = record_of(gannet_match, blue_wins_in_four)
  var theirs = Logbook()
  theirs.enter(Entry { at: Clock.now(), record: whole })
  is_heard = each(true, false)
  store_game(tab, whole, is_heard: is_heard)
  tab.store(:local, "logbook", json.encode(theirs), is_heard: is_heard)
  tab.press("d")
  wait(2s)
  expect headline(tab) == "Old Gannet wins!" and tab.count(css(".toast")) == 0
  expect scores(tab) == ["Old Gannet | 3 × 3 | 0 | 1 | 0"]
}

test "a clearing that couldn't be saved spares a match that another tab has saved since" {
  set_time_limit(120s)
  tab = open_two_wins()
  other = open_tab("/")
  start_game(other, ["Old Gannet"])
  let_it_drop(other)
  tab.set_storage_full(true)
  clear_logbook(tab)
  tab.set_storage_full(false)
  give_up_for(other, "Pip")
  wait(2s)
  for shown in [tab, other] {
    expect logged(shown) == [given_up] and scores(shown) == ["Old Gannet | 3 × 3 | 0 | 0 | 1"]
  }
}

test "a tab adds its unsaved matches, in order, soon after another tab's move" {
  set_time_limit(120s)
  tab = open_match_under_way()
  other = open_tab("/")
  tab.set_storage_full(true)
  give_up_for(tab, "Pip")
  let_it_drop(tab)
  give_up_for(tab, "Morag")
  expect logged(tab).size == 2 and logged(other) == [] and shows_save_notice(tab)
  tab.set_storage_full(false)
  other.click("Let it drop")
  wait(3s)
  expect not shows_save_notice(tab)
  for shown in [tab, other] {
    expect headline(shown) == "Your call" and price(shown) == "8"
    expect rival_name(shown) == "Old Gannet"
    expect logged(shown) == ["Mar 1, 2027 | Pip | 3 × 3 | 12 | Gave up", given_up]
  }
}

test "a clearing and a later match that couldn't be saved are both saved at a move with room" {
  set_time_limit(120s)
  tab = open_two_wins()
  tab.set_storage_full(true)
  clear_logbook(tab)
  start_game(tab, ["Morag"])
  let_it_drop(tab)
  give_up_for(tab, "Pip")
  tab.set_storage_full(false)
  let_it_drop(tab)
  tab.reload()
  expect logged(tab) == ["Mar 1, 2027 | Morag | 3 × 3 | 12 | Gave up"]
  expect scores(tab) == ["Morag | 3 × 3 | 0 | 0 | 1"]
}

test "a match that was cleared before either could be saved isn't counted when it ends again" {
  last_call = before_last_stall(record_of(pip_match, red_wins_in_four))
  tab = open_game(against_gannet)
  store_game(tab, last_call)
  tab.set_storage_full(true)
  tab.click("A1, free")
  clear_logbook(tab)
  tab.set_storage_full(false)
  tab.click("Play again")
  store_game(tab, last_call)
  tab.click("A1, free")
  expect headline(tab) == "You win!" and logged(tab) == []
}

test "a tab that couldn't save Hints follows another tab's, and saves them again" {
  tab = open_game(friends)
  other = open_tab("/")
  tab.set_storage_full(true)
  tab.press("h")
  tab.set_storage_full(false)
  other.press("h")
  other.press("h")
  expect not tab.is_checked("Hints") and tab.count(css(".toast")) == 0
  tab.press("h")
  expect other.is_checked("Hints")
}

test "making room by emptying the browser's storage loses no unsaved move" {
  tab = open_game(friends)
  tab.set_storage_full(true)
  tab.press("b")
  tab.set_storage_full(false)
  tab.store(:local, "game", none)
  tab.click("B2, free")
  tab.reload()
  expect tab.is_visible("B2, Red")
}
