import ./helpers { random_moves }
import ./page_helpers { friends, pip_match, record_of, six_lots, sixteen_lots }

fn link_of(record: Record) -> Text { link_to(record) else panic("the book is open") }

// A link with a good checksum, whatever it holds.
fn forged(body: Str) -> Text { label + body + tail_for(body) }

test "a game reads back move for move, from any point in it" (setup: Setup, seed: u16, stop: u16) {
  moves = random_moves(setup.hall.width, setup.red_coins, seed)
  whole = Record { setup, seed, moves, is_opened: setup.is_closed, id: 1 }
  for record in [whole, whole.rewound(stop % moves.size)] {
    expect game_in(link_of(record), 2)
      == Record { setup: Setup { ..setup, is_closed: false }, seed, moves: record.moves, id: 2 }
  }
}

// People keep links, so these must go on working. The checksums are from Python's zlib.
test "links that the first release copied still read the same" {
  finished = Record { ..record_of(Setup { hall: :small, rival: :pip }, six_lots), seed: 0x1234 }
  expect game_in("game=abmbcdeawEuHoIuBpAsC3824ad84z", 0) == finished

  sold = record_of(Setup { red_coins: 14, rival: :gannet }, [(3, 5), (4, 10)])
  falling = Record { ..sold, seed: 0xffff, moves: sold.moves + List.filled(3, Move.wait) }
  expect game_in("game=bdoppppdvFuK2153cb04z", 0) == falling
}

test "the longest game fits, and reads back" {
  record = record_of(Setup { rival: none }, sixteen_lots)
  expect record.moves.size == 16 * 26 and "#{link_of(record)}".size <= 100
  expect game_in(link_of(record), 0) == record
}

test "a closed game has no link until it ends or its book is opened" {
  ended = record_of(pip_match, six_lots)
  in_play = ended.rewound(each(0, 30, ended.moves.size - 1))
  expect link_to(in_play) is none
  expect link_to(in_play.opened()) is not none and link_to(ended) is not none
}

test "a link that's cut short, or has a character lost, changed or added, isn't read" {
  link = link_of(record_of(friends, six_lots)).into_bytes()
  for at in 0..link.size {
    (before, after) = (link[..at], link[at + 1..])
    var damaged: List<List<u8>> = [before, concat([before, after])]
    for other in u8(' ')..='~' {
      damaged.push(concat([before, [link[at], other], after]))
      if other != link[at] { damaged.push(concat([before, [other], after])) }
    }

    expect damaged.all(bytes => game_in(bytes.utf8_lossy(), 0) is none)
  }
}

test "a link that breaks the rules isn't read, though its checksum is good" {
  expect game_in(forged("aamaaaaawEuH"), 0) == record_of(friends, [(2, 4), (4, 7)])
  body = each(
    "aamaaaaalE",            // Blue pays 13 with 12 coins.
    "aamaaaaawEuE",          // B2 is taken twice.
    "aamaaaaawJ",            // There's no tenth stall.
    "aamaaaaaE",             // The stall wasn't bought.
    "aamaaaaaww",            // Two lots sell with no stall between them.
    "aamaaaabw",             // The price drops after the sale.
    "aamaaaabwEuHoIuBpAsC",  // The price drops after the game is won.
    "aazaaaaa",              // Red has 25 coins.
    "camaaaaa",              // There's no third market,
    "aemaaaaa",              // and no fourth rival.
    "aamyaaaa",              // The seed is too large.
    "aamaaaaaw!E",
    "aamaaaa",
    "aamaaaaa" + "y".repeat(2_000_000),
  )
  expect game_in(forged(body), 0) is none
}
