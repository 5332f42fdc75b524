// The auctioneer's words, and the room that they have. These tests need Chromium.
import test_tabs { BrowserTab, css }
import ./auctioneer
import ./lots { lots_of }
import ./page_helpers {
  against_gannet, bid_buttons, friends, let_it_drop, open_game, open_on_touch_screen, price,
  record_of, store_game,
}
import ./record { Record }
import ./rival { Rival }

with test_tabs

// Nothing is drawn over the words, since they end above the buttons and within the panel.
fn expect_words_readable(tab: BrowserTab) {
  boxes = tab.bounding_boxes(css(".call p, .paddle"))
  expect boxes[0].y + boxes[0].height <= boxes[1].y
  expect not tab.overflows_horizontally(css(".call, .call *"))
}

test "on the narrowest phones, the words say that Old Gannet can't pay, clear of the buttons" {
  tab = open_on_touch_screen(Setup { ..against_gannet, red_coins: 20 }, each(320, 328), 640)
  expect tab.texts(css(".call p"))
    == ["You can pay Old Gannet 20 for a stall, or drop it to 19, which Old Gannet can’t pay."]
  expect_words_readable(tab)
  places = bid_buttons(tab)
  let_it_drop(tab)
  expect price(tab) == "18" and bid_buttons(tab) == places
}

// The longest of each thing that's said to each side, whichever of them is rich.
fn wordiest_positions(rival: Rival?) -> List<Record> {
  var longest = Map<(Side, Text), (Size, Record)>()
  for red_coins in [4, 20] {
    setup = Setup { hall: :small, rival, red_coins }
    whole = record_of(setup, [(0, 0), (0, 4)])
    for move_count, game in whole.positions() {
      record = whole.rewound(move_count)
      words = auctioneer.advice(setup, game, lots_of(record).last()?.price else 0)
      kind = (game.turn, "{auctioneer.headline(setup, game)} {words.contains("can pay")}")
      if words.size > (longest.get(kind)?.0 else 0) { longest[kind] = (words.size, record) }
    }
  }

  longest.values().map(it => it.1)
}

test "for every rival, by touch or mouse, all the words can be read, and move no button" {
  set_time_limit(180s)
  positions = wordiest_positions(each(none, some(Rival.pip), some(Rival.morag), some(Rival.gannet)))
  tab = if each(true, false) { open_on_touch_screen(friends, 320, 640) } else { open_game(friends) }
  for width in [320, 328, 336, 344, 360, 375, 412, 833] {
    tab.resize(width, 640)
    var tops = Set<Text>()
    for record in positions {
      store_game(tab, record)
      expect_words_readable(tab)
      tops.add("{tab.bounding_box(css(".paddle.side-red")).y - tab.bounding_box(css(".page")).y}")
    }

    expect tops.size == 1
  }
}
