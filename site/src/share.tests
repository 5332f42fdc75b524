import test_tabs { BrowserTab, css, open_tab, wait }
import ./page_helpers {
  answer, drop_to, friends, gannet_match, headline, is_asking, logged, lots_reviewed, open_game,
  pip_match, price, purses, saved_game, six_lots, sixteen_lots,
}
import ./record { Setup }

with test_tabs

const copied = "The link is copied."

fn link_from(tab: BrowserTab) -> Text {
  tab.click("Copy link")
  expect tab.is_visible(copied) and tab.address() == "/"
  tab.copied() else panic("the page said that it was copied")
}

// A tab is given an address without its origin.
fn path_of(address: Str) -> Text {
  expect address.starts_with("http")
  "/" + address.split('/').list()[3..].join("/")
}

fn open_elsewhere(address: Str) -> BrowserTab {
  tab = open_tab(path_of(address), browser: "elsewhere")
  wait(3s)
  expect not is_asking(tab)
  tab
}

fn open_reds_call() -> BrowserTab {
  tab = open_game(friends, six_lots[..2])
  drop_to(tab, 10)
  tab
}

fn expect_call(tab: BrowserTab, call: Str, at: Int, lot: Int) {
  expect headline(tab) == call and price(tab) == "{at}" and tab.is_visible("Lot {lot}")
}

test "a link opens elsewhere at the same call, and Take back goes through its earlier choices" {
  other = open_elsewhere(link_from(open_reds_call()))
  expect_call(other, "Red’s call", 10, 3)
  expect purses(other) == ["14 coins", "10 coins"]
  expect other.texts(css(".side-red .need")) == ["needs 13 to force a win"]
  other.click("Take back")
  expect_call(other, "Red’s call", 12, 3)
}

test "a link still opens the game that was copied, however either game has gone on" {
  tab = open_reds_call()
  address = link_from(tab)
  other = open_elsewhere(address)
  other.click("Buy for 10")
  other.click("C3, free")
  other.reload()
  wait(2s)
  expect not is_asking(other) and other.address() == "/" and purses(other)[0] == "4 coins"
  expect_call(other, "Blue’s call", 20, 4)
  expect_call(tab, "Red’s call", 10, 3)

  tab.press("d")
  shown = each(other, tab)
  shown.visit(path_of(address))
  wait(1s)
  answer(shown, true)
  expect_call(shown, "Red’s call", 10, 3)
}

test "a finished game's link opens its review, whether it was an open game or a match" {
  set_time_limit(120s)
  tab = open_game(Setup { ..pip_match, is_closed: each(false, true) }, six_lots)
  other = open_elsewhere(link_from(tab))
  expect lots_reviewed(other) == 6 and other.is_visible("You overpaid at 10")
  other.click(css("[role=tab]", text: "Lot 1"))
  expect other.is_visible("Pip waited too long at 3")
  other.click(css("[role=tab]", text: "Lot 3"))
  other.click("Replay")
  expect_call(other, "Your call", 10, 3)
  expect other.has_text(css(".call p"), "You can pay Pip 10") and logged(other) == []
}

test "a link that's copied before the stall is picked opens with that still to do" {
  set_time_limit(180s)
  tab = open_game(Setup { red_coins: 14, rival: none }, [(3, 5), (4, 10)])
  drop_to(tab, 2)
  tab.click("Buy for 2")
  other = open_elsewhere(link_from(tab))
  expect headline(other) == "Red, pick a stall" and purses(other) == ["19 coins", "5 coins"]
  expect other.is_visible("B2, Blue") and other.is_visible("C3, Blue")
  expect other.count(css(".taken")) == 2 and other.count(css(".pitch")) == 16
}

test "the longest game's link is within its limit, and opens the review of all 16 lots" {
  set_time_limit(180s)
  address = link_from(open_game(Setup { rival: none }, sixteen_lots))
  expect address.size <= address.cut('#').0.size + 100
  other = open_elsewhere(address)
  expect other.texts(css(".ledger tbody tr > :nth-child(3)")).join(" ")
    == "A4 A3 B4 B3 C1 B2 D4 B1 C2 A1 A2 D2 C4 C3 D1 D3"
  other.click("Back to the result")
  expect headline(other) == "Blue wins!" and purses(other) == ["12 coins", "12 coins"]
}

data Refusing {}

Refusing is Copier {
  fn write(self, text: Str) -> Copier.write { :refused }
}

test "if the browser refuses to copy, the page shows the address" with Copier = Refusing {} {
  tab = open_reds_call()
  tab.click("Copy link")
  expect not tab.is_visible(copied) and tab.is_focused(css("textarea"))
  address = tab.value(css("textarea"))
  tab.press("b")
  tab.click("Close")
  expect tab.count(css("dialog")) == 0
  expect_call(tab, "Red’s call", 10, 3)
  expect_call(open_elsewhere(address), "Red’s call", 10, 3)
}

test "a closed game gives no link until its book is opened, and asking gives nothing up" {
  tab = open_game(each(gannet_match, Setup { ..friends, is_closed: true }))
  tab.press("d")
  wait(1s)
  saved = saved_game(tab)
  tab.click("Copy link")
  expect tab.is_visible("A link would give away the closed book. Open the book first.")
  expect tab.copied() is none and not tab.is_visible(copied) and tab.count(css("dialog")) == 0
  expect saved_game(tab) == saved and tab.stored(:local, "logbook") is none

  tab.click("Open the book")
  if is_asking(tab) { answer(tab, true) }
  other = open_elsewhere(link_from(tab))
  expect price(other) == price(tab) and other.count(css(".need")) == 2
}

// A tab's `address` hides an empty query, but a second link would show it.
test "a link keeps the rest of the page's address, and opening it leaves just that" {
  plain = each("/", "/index.html?from=the%20quay&new")
  tab = open_game(friends)
  tab.visit(plain)
  wait(2s)
  tab.click("Copy link")
  address = tab.copied() else panic("the browser allows it")
  other = open_elsewhere(address)
  other.click("Copy link")
  expect other.address() == plain and path_of(other.copied() else "") == path_of(address)
}

test "How to play explains links" {
  tab = open_game(friends)
  tab.click("How to play")
  expect tab.has_text(css(".help"), "Copy link gives you an address that holds the game")
}
