import json
import test_tabs { BoundingBox, BrowserTab, css, open_blank_tab, wait }
import ./board { Stall }
import ./game { Coins }
import ./record { Record, Setup }

pub const friends = Setup { hall: :small, rival: none }
pub const against_gannet = Setup { hall: :small, rival: :gannet }
pub const gannet_match = Setup { ..against_gannet, is_closed: true }
pub const pip_match = Setup { ..gannet_match, rival: :pip }

// Phones both ways up, a tablet, the widths on either side of the change of layout, and laptops.
pub const screens: List<(Int, Int)> = [
  (320, 568), (340, 640), (350, 640), (360, 740), (375, 667), (412, 730), (667, 375), (768, 1024),
  (832, 800), (833, 390), (1024, 560), (1280, 720), (1920, 1080),
]

// Whole games, as each lot's price and stall. "B2 at 2" sold at 2, and its buyer took B2.

// B2 at 0, B1 at 1 and B3 at 0. Red buys them all.
pub const red_wins_in_three: List<(Coins, Stall)> = [(0, 4), (1, 1), (0, 7)]

// B2 at 2, B3 at 3, B1 at 7 and A1 at 13. Blue's only purchase is B1, which blocks Red's row.
pub const red_wins_in_four: List<(Coins, Stall)> = [(2, 4), (3, 7), (7, 1), (13, 0)]

// A1 at 3, B1 at 9, B2 at 7 and C2 at 10. Red never has a forced win.
pub const blue_wins_in_four: List<(Coins, Stall)> = [(3, 0), (9, 1), (7, 4), (10, 5)]

// B2 at 2, B3 at 4, C3 at 10, B1 at 4, A1 at 9 and C1 at 6, which Blue wins.
pub const six_lots: List<(Coins, Stall)> = [(2, 4), (4, 7), (10, 8), (4, 1), (9, 0), (6, 2)]

// No game has more moves than this one on the large market, where every lot falls to 0.
pub const sixteen_lots: List<(Coins, Stall)> = [
  (0, 12), (0, 8), (0, 13), (0, 9), (0, 2), (0, 5), (0, 15), (0, 1), (0, 6), (0, 0), (0, 4), (0, 7),
  (0, 14), (0, 10), (0, 3), (0, 11),
]

// A game in which each lot sold at the given price, and its buyer took the given stall.
pub fn record_of(setup: Setup, sales: [(Coins, Stall)]) -> Record {
  var record = Record { setup }
  for (price, stall) in sales {
    while record.latest().stage != :offered(price) { record = record.with_move(:wait) }
    record = record.with_move(:buy).with_move(:place(stall))
  }

  record
}

pub fn before_last_stall(whole: Record) -> Record { whole.rewound(whole.moves.size - 1) }

// Saves a game as another tab would. If it isn't heard, this tab only finds it when it next saves.
pub fn store_game(tab: BrowserTab, record: Record, is_heard: Bool = true) {
  tab.store(:local, "game", json.encode(record), is_heard: is_heard)
}

pub fn saved_game(tab: BrowserTab) -> Record {
  json.decode<Record>(tab.stored(:local, "game") else panic("a game is always saved"))
}

// Opens the page on a saved game, and waits for its clock to reach someone's decision.
pub fn open_game(setup: Setup, sales: [(Coins, Stall)] = []) -> BrowserTab {
  tab = open_blank_tab()
  store_game(tab, record_of(setup, sales))
  tab.visit("/")
  wait(3s)
  tab
}

pub fn open_on_touch_screen(setup: Setup, width: Int, height: Int) -> BrowserTab {
  tab = open_blank_tab()
  tab.add_touch_screen()
  tab.resize(width, height)
  store_game(tab, Record { setup })
  tab.visit("/")
  wait(3s)
  tab
}

// Opens a save just before its last stall is picked, and plays on from there.
pub fn end_game(tab: BrowserTab, setup: Setup, sales: [(Coins, Stall)]) {
  whole = Record { ..record_of(setup, sales), id: Clock.now().ms() }
  store_game(tab, before_last_stall(whole))
  pick_last_stall(tab, whole)
}

// The computer picks its own.
fn pick_last_stall(tab: BrowserTab, whole: Record) {
  game = whole.latest()
  :place(stall) = whole.moves[whole.moves.size - 1] else panic("a game ends with a stall")
  if whole.setup.is_person(game.turn) { tab.click("{game.board.name_of(stall)}, free") }
  wait(2s)
}

// Another tab saves a game that's one lot in, and this tab hasn't yet heard.
pub fn play_elsewhere(tab: BrowserTab) -> Record {
  newer = record_of(Setup { ..friends, red_coins: 4 }, [(4, 4)])
  store_game(tab, newer, is_heard: false)
  newer
}

pub fn expect_caught_up(tab: BrowserTab, newer: Record) {
  wait(2s)
  expect saved_game(tab) == newer
  expect purses(tab) == ["0 coins", "24 coins"] and price(tab) == "24"
}

// Chooses these in New game, and leaves the rest as they are.
pub fn start_game(tab: BrowserTab, choices: [Str] = []) {
  tab.click("New game")
  for choice in choices { tab.click(css("input[aria-label='{choice}']")) }
  tab.click("Open the market")
  wait(2s)
}

pub fn is_asking(tab: BrowserTab) -> Bool { tab.count(css("dialog.confirm")) > 0 }

pub fn answer(tab: BrowserTab, agrees: Bool) {
  tab.click(css(if agrees { ".confirm .danger" } else { ".confirm button:not(.danger)" }))
  wait(2s)
}

pub fn give_up_for(tab: BrowserTab, rival: Str) {
  start_game(tab, [rival])
  answer(tab, true)
}

pub fn let_it_drop(tab: BrowserTab) {
  tab.click("Let it drop")
  wait(1s)
}

pub fn open_match_under_way() -> BrowserTab {
  tab = open_game(gannet_match)
  let_it_drop(tab)
  tab
}

pub fn shows_save_notice(tab: BrowserTab) -> Bool {
  tab.is_visible("Your changes couldn’t be saved on this device.")
}

pub fn bid_buttons(tab: BrowserTab) -> List<BoundingBox> {
  tab.bounding_boxes(css(".paddle button"))
}

pub fn price(tab: BrowserTab) -> Text { tab.texts(css(".price")).join("") }

pub fn headline(tab: BrowserTab) -> Text { tab.texts(css(".call h2")).join("") }

pub fn purses(tab: BrowserTab) -> List<Text> { tab.texts(css(".held")) }

pub fn rival_name(tab: BrowserTab) -> Text { tab.texts(css(".purse.side-blue strong")).join("") }

pub fn lots_reviewed(tab: BrowserTab) -> Int { tab.count(css("[role=tab]")) }

// Two friends let the price fall.
pub fn drop_to(tab: BrowserTab, wanted: Coins) {
  while price(tab) != "{wanted}" {
    tab.click(css(".wait[aria-disabled=false]"))
    wait(200ms)
  }
}

// Blue lets the first lot go too cheaply, and wins because Red overpays for the third. A separate
// search gave Red's needs along the way as 13, 9, 13, 5, 10 and 19.
pub fn open_review() -> BrowserTab {
  tab = open_game(friends, six_lots)
  tab.click("Review the game")
  tab
}

// Neither the page nor the panel's tables scroll sideways, and none of these cells is cut off.
pub fn expect_to_fit(tab: BrowserTab, panel: Str, cells: Str) {
  expect not tab.overflows_horizontally(css("html, {panel}, {panel} :has(> table), {cells}"))
  frame = tab.bounding_box(css(panel))
  boxes = tab.bounding_boxes(css(cells))
  expect not boxes.is_empty()
  for box in boxes {
    expect box.x >= frame.x and box.x + box.width <= frame.x + frame.width
  }
}

pub fn win_a_match(tab: BrowserTab) { end_game(tab, pip_match, red_wins_in_four) }

// Two wins against Pip, with 20 coins and then with 12.
pub fn open_two_wins() -> BrowserTab {
  tab = open_game(against_gannet)
  end_game(tab, Setup { ..pip_match, red_coins: 20 }, red_wins_in_three)
  win_a_match(tab)
  tab
}

fn logbook_rows(tab: BrowserTab, table: Str) -> List<Text> {
  tab.click("Logbook")
  count = tab.count(css("{table} tbody tr"))
  cells = tab.texts(css("{table} tbody tr > *"))
  tab.click("Close")
  if count == 0 { return [] }
  cells.chunks(cells.size / count).map(row => row.filter(cell => not cell.is_blank()).join(" | "))
}

// The logbook's rows for `win_a_match`, and for `gannet_match` once that's given up.
pub const won_against_pip = "Mar 1, 2027 | Pip | 3 × 3 | 12 | Won | 0 | 1 coin | Review"
pub const given_up = "Mar 1, 2027 | Old Gannet | 3 × 3 | 12 | Gave up"

pub fn logged(tab: BrowserTab) -> List<Text> { logbook_rows(tab, ".matches") }

pub fn scores(tab: BrowserTab) -> List<Text> { logbook_rows(tab, ".scores") }

// The newest match is at place 1.
pub fn review_logged(tab: BrowserTab, place: Int) {
  tab.click("Logbook")
  tab.click(css(".matches tbody tr:nth-child({place}) button"))
  wait(2s)
}

pub fn clear_logbook(tab: BrowserTab, agrees: Bool = true) {
  tab.click("Logbook")
  tab.click("Clear the logbook")
  answer(tab, agrees)
  tab.click("Close")
}
