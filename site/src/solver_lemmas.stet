// These lemmas show that the search leaves out no board that a game can reach.
part of solver

// An unfinished board is only written down after all those that can follow it.
spec fn have_no_gaps(width: Width, entries: [u8]) -> Bool {
  entries.size == numbering.board_count(width) and every board: Board {
    if board.width == width and has_entry(entries, board) and board.winner() is none {
      has_next_entries(entries, board)
    }
  }
}

spec fn are_kept(earlier: [u8], later: [u8]) -> Bool {
  earlier.size == later.size and every at, entry in earlier { entry == blank or later[at] != blank }
}

proof fn writing_leaves_no_gap(earlier: [u8], later: [u8], board: Board) {
  require have_no_gaps(board.width, earlier), are_kept(earlier, later)
  require every at, entry in later { at == number(board) or entry == earlier[at] }
  require if board.winner() is none { has_next_entries(earlier, board) }
  claim have_no_gaps(board.width, later)

  prove every other: Board {
    if other.width == board.width and has_entry(later, other) and other.winner() is none {
      has_next_entries(later, other)
    }
  } by {
    if number(other) == number(board) { numbering.numbers_are_unique(other, board) }
    prove has_next_entries(earlier, other)
  }
}

proof fn leaves_nothing_out(width: Width, entries: [u8]) {
  require have_no_gaps(width, entries), has_entry(entries, Board { width })
  claim are_complete(width, entries)

  prove every board: Board {
    if board.width == width and board.winner() is none { has_next_entries(entries, board) }
  } by {
    is_reached(entries, board)
  }
}

// Any unfinished board can be built up from the empty one, a stall at a time.
proof fn is_reached(entries: [u8], board: Board) {
  require have_no_gaps(board.width, entries), has_entry(entries, Board { width: board.width })
  require board.winner() is none
  decreases Int(board.red) + board.blue
  claim has_entry(entries, board)

  if board.red | board.blue == 0 { return }
  stall = (board.red | board.blue).trailing_zeros()
  side: Side = if board.owner(stall) == :red { :red } else { :blue }
  earlier = board.without_stall(stall)
  prove earlier.is_free(stall) and earlier.with_stall(side, stall) == board
  clearing_makes_no_row(board, stall)
  is_reached(entries, earlier)
  prove has_next_entries(entries, earlier)
}
