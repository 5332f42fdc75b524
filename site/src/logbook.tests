import random
import ./helpers { random_moves }
import ./page_helpers { against_gannet, blue_wins_in_four, friends, gannet_match, record_of }
import ./record { Setup }
import ./remarks { costly_bid_note, mistake_title }

fn after_waits(setup: Setup, count: Size) -> Record {
  Record { setup, moves: List.filled(count, :wait) }
}

// With 12 coins, Red's first call comes after 12 waits, and with 8, after 16.
test "a match is under way from the first bid, and not from a forced wait or the rival's" {
  (red_coins, first_call): (Coins, Size) = each((12, 12), (8, 16))
  setup = Setup { ..gannet_match, red_coins }
  expect not is_match_under_way(after_waits(setup, first_call))
  expect is_match_under_way(after_waits(setup, first_call + 1))
  expect is_match_under_way(after_waits(setup, first_call).with_move(:buy))
}

test "a new game, an opened book or a logged game gives up just a match that's under way" {
  waits: Size = each(12, 13)
  game = after_waits(gannet_match, waits)
  logged = record_of(gannet_match, blue_wins_in_four)
  next = each(Record { setup: gannet_match, id: 1 }, game.opened(), Record { ..logged, id: 1 })
  expect match_to_enter(game, next) == if waits == 13 { game } else { none }
}

test "a match is entered at its last stall, and no other game ever is" (seed: u16) {
  setup = each(gannet_match, against_gannet, Setup { ..friends, is_closed: true })
  whole = Record { setup, moves: random_moves(3, 12, seed), is_opened: each(false, true) }
  entered = List
    .filled_by(whole.moves.size, at => at)
    .filter_map(at => match_to_enter(whole.rewound(at), whole.rewound(at + 1)))
  expected: List<Record> = if setup == gannet_match and not whole.is_opened { [whole] } else { [] }
  expect entered == expected
  expect match_to_enter(whole, Record { id: 1 }) is none
  expect match_to_enter(whole.rewound(20).opened(), whole) is none
}

// Ids repeat, and there are enough matches for some to leave the list.
test "the logbook agrees with a plain list of every match, and reads back" (seed: u16) {
  var dice = random.new(seed), logbook = Logbook(), ids = List<Int>()
  var kept = List<(Entry, Outcome)>()
  for _ in 0..90 {
    if dice.below(80) == 0 {
      logbook.clear()
      kept = []
    }

    setup = Setup { ..gannet_match, rival: Rival.all[dice.below(3)], red_coins: 4 + dice.below(17) }
    whole = Record { setup, id: dice.below(300), moves: random_moves(3, setup.red_coins, seed) }
    is_given_up = dice.below(3) == 0
    record = if is_given_up { whole.rewound(20) } else { whole }
    entry = Entry { at: Clock.now() - 1s * dice.below(100), record }
    logbook.enter(entry)
    if ids.has(record.id) { continue }
    ids.push(record.id)
    has_won = whole.latest().turn == :red
    kept.push((entry, if is_given_up { :gave_up } else if has_won { :won } else { :lost }))
  }

  expect logbook.entries == kept.reversed().map(it => it.0)[..min(kept.size, 50)]
  for rival in Rival.all {
    own = kept.filter(it => it.0.record.setup.rival == rival)
    score = Score {
      won: own.count(it => it.1 == :won),
      lost: own.count(it => it.1 == :lost),
      gave_up: own.count(it => it.1 == :gave_up),
      fewest_coins: own.filter(it => it.1 == :won).map(it => it.0.record.setup.red_coins).min(),
    }

    expect logbook.score(rival, :small) == if own.is_empty() { none } else { score }
    expect logbook.score(rival, :large) is none
  }

  expect json.decode<Logbook>(json.encode(logbook)) == logbook
}

test "an entry's figures add up what the review's sentences say of you" {
  book = Book(3)
  for seed in 0..100 {
    setup = Setup { ..gannet_match, red_coins: 4 + seed % 17 }
    record = Record { setup, moves: random_moves(3, setup.red_coins, u16(seed)) }
    var logbook = Logbook(), expected = Slips { mistakes: 0, coins: 0 }
    for sale in sales_of(book, record) {
      expected.mistakes += sale.mistakes.count(it => mistake_title(setup, it).starts_with("You "))
      for note in findings.findings_of(book, sale).filter_map(it => costly_bid_note(setup, it)) {
        if note.words().list() is ["Your", _, _, _, _, "cost", coins, _] {
          expected.coins += coins.to_int() else panic("a cost is a number")
        }
      }
    }

    logbook.enter(Entry { at: Clock.now(), record })
    logbook.enter(Entry { at: Clock.now(), record: Record { ..record.rewound(20), id: 1 } })
    logbook.add_slips(Book(2))
    expect logbook.entries.all(entry => entry.slips is none)
    logbook.add_slips(book)
    expect logbook.entries[0].slips is none and logbook.entries[1].slips == expected
  }
}

fn given_up_entry(id: Int) -> Entry {
  Entry { at: Clock.now(), record: Record { setup: gannet_match, id } }
}

test "an unsaved clearing loses none of the matches since, even if some have left the list" {
  var base = Logbook()
  base.enter(given_up_entry(0))
  var saved = copy base
  later = each(0, 1, 50, 51)
  for id in 1..=later { saved.enter(given_up_entry(id)) }
  var backlog = Backlog.of(base)
  backlog.clear(base)
  backlog.enter(given_up_entry(-1))
  redone = backlog.redone_on(saved)
  expect redone.score(:gannet, :small)
    == Score { gave_up: if later == 51 { 53 } else { later + 1 } }
  expect redone.entries[0].record.id == -1 and redone.entries.all(entry => entry.record.id != 0)
}
