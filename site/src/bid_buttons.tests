// The bid buttons keep their place on the page, hide none of the auctioneer's words, and stay where
// the player left them on the screen. These tests need Chromium.
import random
import test_tabs { BoundingBox, BrowserTab, css, wait }
import ./auctioneer
import ./board { Side }
import ./helpers { random_moves }
import ./lots { lots_of }
import ./page_helpers {
  against_gannet, answer, bid_buttons, friends, gannet_match, headline, let_it_drop, open_game,
  open_on_touch_screen, price, purses, record_of, saved_game, screens, six_lots, store_game,
}
import ./record { Record, Setup }
import ./rival { Rival }

with test_tabs

test "on a narrow phone, the bid buttons are in the same place in lot 2 as in lot 1" {
  (width, height) = each((360, 740), (320, 640))
  tab = open_game(against_gannet)
  tab.resize(width, height)
  places = bid_buttons(tab)
  tab.click("Leave a bid of 0")
  wait(8s)
  tab.scroll_by(css(".page"), 0.0, -1000.0)
  expect tab.is_visible("Lot 2") and tab.is_visible("15 coins")
  expect bid_buttons(tab) == places
}

test "opening the book moves no bid button, wherever the page is scrolled to" {
  set_time_limit(120s)
  tab = open_game(against_gannet)
  if each(true, false) { tab.click("Hints") }
  for (width, height) in screens {
    store_game(tab, Record { setup: gannet_match })
    wait(2s)
    tab.press("d")
    wait(1s)
    tab.resize(width, height)
    tab.scroll_by(css(".corner"), 0.0, 2000.0)
    places = bid_buttons(tab)
    tab.click("Open the book")
    expect bid_buttons(tab) == places
    answer(tab, true)
    expect tab.count(css(".worth")) == 1 and bid_buttons(tab) == places
  }
}

// The words above the buttons change with the stage, the purses, and what waiting would leave.
test "the bid buttons stay in one place, from before the book is ready to the last stall" {
  set_time_limit(120s)
  width = each(320, 340, 360, 375, 412, 600, 833, 1280)
  setup = Setup { ..each(friends, against_gannet), red_coins: 4 + width % 17 }
  played = Record { setup, moves: random_moves(3, setup.red_coins, u16(width)) }
  tab = open_game(setup)
  tab.resize(width, 740)
  tab.reload()
  expect tab.is_visible("Working out every position…")
  places = bid_buttons(tab)
  wait(1s)
  for move_count, game in played.positions() {
    if game.stage == :won or game.stage is :offered(4..=10 | 13..=23) { continue }
    store_game(tab, played.rewound(move_count))
    boxes = tab.bounding_boxes(css(".call p, .paddle button"))
    expect boxes[1..] == places and not boxes[0].overlaps(places[0])
  }
}

// Nothing is drawn over the words, since they end above the buttons and within the panel.
fn expect_words_readable(tab: BrowserTab) {
  boxes = tab.bounding_boxes(css(".call p, .paddle"))
  expect boxes[0].y + boxes[0].height <= boxes[1].y
  expect not tab.overflows_horizontally(css(".call, .call *"))
}

test "on the narrowest phones, the words say that Old Gannet can't pay, clear of the buttons" {
  tab = open_on_touch_screen(Setup { ..against_gannet, red_coins: 20 }, each(320, 328), 640)
  expect tab.texts(css(".call p"))
    == ["You can pay Old Gannet 20 for a stall, or drop it to 19, which Old Gannet can’t pay."]
  expect_words_readable(tab)
  places = bid_buttons(tab)
  let_it_drop(tab)
  expect price(tab) == "18" and bid_buttons(tab) == places
}

// The longest of each thing that's said to each side, whichever of them is rich.
fn wordiest_positions(rival: Rival?) -> List<Record> {
  var longest = Map<(Side, Text), (Size, Record)>()
  for red_coins in [4, 20] {
    setup = Setup { hall: :small, rival, red_coins }
    whole = record_of(setup, [(0, 0), (0, 4)])
    for move_count, game in whole.positions() {
      record = whole.rewound(move_count)
      words = auctioneer.advice(setup, game, lots_of(record).last()?.price else 0)
      kind = (game.turn, "{auctioneer.headline(setup, game)} {words.contains("can pay")}")
      if words.size > (longest.get(kind)?.0 else 0) { longest[kind] = (words.size, record) }
    }
  }

  longest.values().map(it => it.1)
}

test "for every rival, by touch or mouse, all the words can be read, and move no button" {
  set_time_limit(180s)
  positions = wordiest_positions(each(none, some(Rival.pip), some(Rival.morag), some(Rival.gannet)))
  tab = if each(true, false) { open_on_touch_screen(friends, 320, 640) } else { open_game(friends) }
  for width in [320, 328, 336, 344, 360, 375, 412, 833] {
    tab.resize(width, 640)
    var tops = Set<Text>()
    for record in positions {
      store_game(tab, record)
      expect_words_readable(tab)
      tops.add("{tab.bounding_box(css(".paddle.side-red")).y - tab.bounding_box(css(".page")).y}")
    }

    expect tops.size == 1
  }
}

// Scrolls until the lowest bid button ends this far down the window, or as near as the page goes.
fn scroll_buttons_to(tab: BrowserTab, bottom: Int) {
  lowest = bid_buttons(tab).last() else panic("the game is in play")
  tab.scroll_by(css("html"), 0.0, (lowest.y + lowest.height - F64(bottom)).ceil())
  wait(1s)
}

// A finger touches a place on the screen, whatever has come to be there.
fn tap_at(tab: BrowserTab, box: BoundingBox) {
  page = tab.bounding_box(css("html"))
  tab.finger_down(css("html"), box.x + box.width / 2.0, box.y + box.height / 2.0 - page.y)
  tab.finger_up()
}

test "on a short phone, the buttons come back after a purchase, and a double tap doesn't bid" {
  (width, height) = each((667, 375), (375, 553))
  tab = open_on_touch_screen(friends, width, height)
  scroll_buttons_to(tab, height)
  places = bid_buttons(tab)
  tap_at(tab, places[1])
  tap_at(tab, places[2])
  expect headline(tab) == "Blue, pick a stall" and price(tab) == "11"
  wait(1s)
  stall = tab.bounding_box("B2, free")
  tap_at(tab, stall)
  wait(each(100ms, 300ms))
  tap_at(tab, stall)
  for _ in 0..2 {
    expect headline(tab) == "Red’s call" and price(tab) == "23" and tab.is_visible("Lot 2")
    expect purses(tab) == ["23 coins", "1 coin"] and bid_buttons(tab) == places
    wait(5s)
  }
}

// Prefers a stall that's now where a button was, since a second tap there could bid.
fn double_tap_a_stall(tab: BrowserTab, places: [BoundingBox], height: Int) {
  stalls = tab.bounding_boxes(css(".pitch.open")).map(box => {
    BoundingBox { x: box.x + box.width / 2.0, y: box.y + box.height / 2.0, width: 1.0, height: 1.0 }
  })

  expect stalls.all(stall => 0.0 < stall.y < F64(height))
  stall = stalls.first_where(it => places.any(place => place.overlaps(it))) else stalls[0]
  move_count = saved_game(tab).moves.size
  tap_at(tab, stall)
  wait(300ms)
  if not headline(tab).contains("win") { tap_at(tab, stall) }
  expect saved_game(tab).last_choice() == move_count and not tab.is_visible("Withdraw")

  // A second tap that's still on the stall brings the advice to buy first, which goes after a
  // while.
  wait(5s)
}

// The page is scrolled to the buttons or to its very end, where it would slip if it got shorter.
test "at every call of a game, on any screen, the buttons are where the player left them" {
  set_time_limit(180s)
  (width, height) = each((320, 568), (375, 553), (667, 375), (844, 390))
  setup = each(friends, against_gannet)
  tab = open_on_touch_screen(setup, width, height)
  tab.press("h")
  scroll_buttons_to(tab, each(height, -1000))
  places = bid_buttons(tab)
  var dice = random.new(width)
  loop {
    game = saved_game(tab).latest()
    if game.stage == :won { break }
    if not setup.is_person(game.turn) or game.forced_move() == :wait {
      wait(1s)
    } else if game.stage == :placing {
      double_tap_a_stall(tab, places, height)
    } else {
      expect bid_buttons(tab) == places
      match (dice.below(4), game.turn) {
        (0, :red) if setup.rival is not none =>
          tab.fire_event("Leave a bid of {price(tab)}", "click")
        (0 | 1, :red) => tab.press("b")
        (0 | 1, :blue) => tab.press("k")
        (_, :red) => tab.press("d")
        (_, :blue) => tab.press("l")
      }

      wait(200ms)
    }
  }
}

test "a second tap that strays onto a bid button doesn't bid, and a later one does" {
  tab = open_on_touch_screen(friends, 667, 375)
  scroll_buttons_to(tab, 230)
  red_buy = bid_buttons(tab)[0]
  tab.press("d")
  tab.press("k")
  tap_at(tab, tab.bounding_box("B2, free"))
  wait(300ms)
  tap_at(tab, red_buy)
  expect headline(tab) == "Red’s call"
  wait(500ms)
  tap_at(tab, red_buy)
  expect headline(tab) == "Red, pick a stall"
}

test "the page stays where the player scrolled it to while picking a stall" {
  tab = open_on_touch_screen(friends, 667, 375)
  scroll_buttons_to(tab, 375)
  tab.press("b")
  tab.scroll_by(css("html"), 0.0, 30.0)
  wait(1s)
  places = bid_buttons(tab)
  tap_at(tab, tab.bounding_box("B2, free"))
  wait(2s)
  expect headline(tab) == "Blue’s call" and bid_buttons(tab) == places
}

test "the buttons also come back when a purchase, a stall or the end of a game is taken back" {
  tab = open_on_touch_screen(friends, 667, 375)
  whole = record_of(friends, six_lots)
  store_game(tab, whole.rewound(whole.moves.size - 2))
  scroll_buttons_to(tab, 375)
  places = bid_buttons(tab)
  tab.press("k")
  expect bid_buttons(tab) != places
  if each(none, some("A3, free"), some("C1, free")) is some(stall) {
    tap_at(tab, tab.bounding_box(stall))
    tab.press("u")
  }

  tab.press("u")
  expect headline(tab) == "Blue’s call" and price(tab) == "6" and bid_buttons(tab) == places
}

test "a page that's scrolled to its end doesn't slip when Hints or a left bid shortens its notes" {
  tab = open_on_touch_screen(against_gannet, 320, 568)
  tab.press("h")
  scroll_buttons_to(tab, -1000)
  (places, height) = (bid_buttons(tab), tab.bounding_box(css(".corner")).height)
  if each(true, false) { tab.press("h") } else { tab.fire_event("Leave a bid of 4", "click") }
  expect tab.bounding_box(css(".corner")).height < height and bid_buttons(tab) == places
}

test "turning a phone that's scrolled to the end leaves no empty space under the page" {
  tab = open_on_touch_screen(friends, 390, 844)
  scroll_buttons_to(tab, -1000)
  tab.press("d")
  tab.resize(844, 390)
  scroll_buttons_to(tab, -1000)
  panel = tab.bounding_box(css(".corner"))
  expect panel.y + panel.height > 370.0
}
