// Works out the need of every board that a game can reach. The 4 by 4 market has tens of millions,
// so the page runs this as Wasm, in a worker.
import ./board { Board, Side, Stall, Width, clearing_makes_no_row, is_linked, whole_market }
import ./game { opener, total_coins }
import ./needs { Need, Stakes, are_stakes, hopeless, is_need, need_when_won, offer_need }
import ./numbering { in_base_three, number }

part solver_lemmas

// This marks a board that hasn't been worked out.
pub const blank: u8 = 255

// Whether every entry that isn't blank is the need of the board that has its number.
pub spec fn are_right(width: Width, entries: [u8]) -> Bool {
  every board: Board {
    if board.width == width and number(board) < entries.size {
      entry = entries[number(board)]
      entry == blank or (entry <= hopeless and is_need(board, entry))
    }
  }
}

// Whether there's an entry for every placement that an unfinished game allows.
pub spec fn are_complete(width: Width, entries: [u8]) -> Bool {
  opaque
  every board: Board {
    if board.width == width and board.winner() is none { has_next_entries(entries, board) }
  }
}

pub spec fn has_next_entries(entries: [u8], board: Board) -> Bool {
  opaque
  every stall: Stall {
    if board.is_free(stall) {
      has_entry(entries, board.with_stall(:red, stall))
        and has_entry(entries, board.with_stall(:blue, stall))
    }
  }
}

pub spec fn has_entry(entries: [u8], board: Board) -> Bool {
  number(board) < entries.size and entries[number(board)] != blank
}

export fn solve(width: Width) -> List<u8> {
  claim are_right(width, result) and are_complete(width, result)
  claim never panics except ["deep recursion"]
  claim terminates

  var entries = List.filled(numbering.board_count(width), blank)
  _ = look_up(edit entries, Tables(width), Board { width })
  proof leaves_nothing_out(width, entries)
  entries
}

inline fn look_up(edit entries: List<u8>, tables: Tables, board: Board) -> Need {
  proved require board.width == tables.width, are_right(tables.width, entries)
  proved require have_no_gaps(tables.width, entries)
  decreases (16 - board.taken_count(), 1)
  claim is_need(board, result) and are_right(tables.width, entries)
  claim have_no_gaps(tables.width, entries) and are_kept(old entries, entries)
  claim has_entry(entries, board)

  proof numbering.number_is_in_range(board)
  entry = entries[tables.number_of(board)]
  if entry != blank { return entry }

  need = work_out(edit entries, tables, board)
  write_down(edit entries, tables, board, need)
  need
}

fn work_out(edit entries: List<u8>, tables: Tables, board: Board) -> Need {
  proved require board.width == tables.width, are_right(tables.width, entries)
  proved require have_no_gaps(tables.width, entries)
  decreases (16 - board.taken_count(), 0)
  claim is_need(board, result) and are_right(tables.width, entries)
  claim have_no_gaps(tables.width, entries) and are_kept(old entries, entries)
  claim if board.winner() is none { has_next_entries(entries, board) }

  if tables.winner(board) is some(side) { return need_when_won(side) }

  var stakes = Stakes {}

  // Starting from the last stall keeps the search among nearby entries, which the cache likes.
  for stall in reverse 0..board.stall_count() {
    // The stakes are right for the stalls that have been tried so far.
    invariant are_stakes(board, stall, stakes) and are_right(tables.width, entries)

    // Each of those stalls has its two entries.
    invariant every tried: Stall {
      if tried >= stall and board.is_free(tried) {
        has_entry(entries, board.with_stall(:red, tried))
          and has_entry(entries, board.with_stall(:blue, tried))
      }
    }

    if board.is_free(stall) {
      as_red = look_up(edit entries, tables, board.with_stall(:red, stall))
      as_blue = look_up(edit entries, tables, board.with_stall(:blue, stall))
      proof needs.stakes_grow(board, stall, stakes, as_red, as_blue)
      stakes = stakes.with_choice(as_red, as_blue)
    }
  }

  proof needs.open_board_has_need(board, stakes)
  tables.auction_need(stakes, opener(board))
}

fn write_down(edit entries: List<u8>, tables: Tables, board: Board, need: Need) {
  proved require board.width == tables.width, are_right(tables.width, entries), is_need(board, need)
  proved require have_no_gaps(tables.width, entries)
  proved require if board.winner() is none { has_next_entries(entries, board) }
  claim are_right(tables.width, entries) and has_entry(entries, board)
  claim have_no_gaps(tables.width, entries) and are_kept(old entries, entries)

  proof numbering.number_is_in_range(board)
  prove every other: Board {
    if other.width == board.width and number(other) == number(board) { other == board }
  } by {
    numbering.numbers_are_unique(other, board)
  }

  entries[tables.number_of(board)] = u8(need)
  proof writing_leaves_no_gap(old entries, entries, board)
}

// The answers that the search would otherwise work out millions of times.
type Tables {
  width: Width,
  base_three: List<u32>,
  links_red: List<Bool>,
  links_blue: List<Bool>,
  red_opens: Auctions,
  blue_opens: Auctions,
}
  claim @base_three.size == @links_red.size == @links_blue.size == whole_market(@width) + 1
  claim every set: u16 {
    if set < @base_three.size { @base_three[set] == in_base_three(set) }
  }
  claim every set: u16 {
    if set < @links_red.size { @links_red[set] == is_linked(@width, :red, set) }
  }
  claim every set: u16 {
    if set < @links_blue.size { @links_blue[set] == is_linked(@width, :blue, set) }
  }
  claim @red_opens.opener == :red and @blue_opens.opener == :blue

fn Tables.new(width: Width) -> Tables {
  claim result.width == width

  prove every set: u16 { in_base_three(set) <= u32.max_value() }

  set_count = 1 << (width * width)
  Tables {
    width,
    base_three: List.filled_by(set_count, set => u32(numbering.read_in_base_three(u16(set)))),
    links_red: List.filled_by(set_count, set => is_linked(width, :red, u16(set))),
    links_blue: List.filled_by(set_count, set => is_linked(width, :blue, u16(set))),
    red_opens: Auctions(:red),
    blue_opens: Auctions(:blue),
  }
}

fn Tables.number_of(self, board: Board) -> Int {
  proved require board.width == @width
  claim result == number(board)

  Int(@base_three[board.red]) + 2 * Int(@base_three[board.blue])
}

fn Tables.winner(self, board: Board) -> Side? {
  proved require board.width == @width
  claim result == board.winner()

  if @links_red[board.red] { return :red }
  if @links_blue[board.blue] { return :blue }
  none
}

fn Tables.auction_need(self, stakes: Stakes, first: Side) -> Need {
  claim result == offer_need(stakes, first, total_coins)

  if first == :red { @red_opens.need(stakes) } else { @blue_opens.need(stakes) }
}

// The need of a whole auction that one side opens, for any stakes.
type Auctions { opener: Side, needs: List<List<Need>> }
  claim @needs.size == hopeless + 1 and every row in @needs { row.size == hopeless + 1 }
  claim every stakes: Stakes {
    @needs[stakes.if_red_places][stakes.if_blue_places] == offer_need(stakes, @opener, total_coins)
  }

fn Auctions.new(first: Side) -> Auctions {
  rows = List.filled_by(
    hopeless + 1,
    if_red_places => List.filled_by(
      hopeless + 1,
      if_blue_places => Stakes { if_red_places, if_blue_places }.need_if_offered(
        first, total_coins,
      ),
    ),
  )
  Auctions { opener: first, needs: rows }
}

fn Auctions.need(self, stakes: Stakes) -> Need {
  @needs[stakes.if_red_places][stakes.if_blue_places]
}
