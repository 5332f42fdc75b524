// These lemmas carry a need backward, through a placement and then its auction.
part of needs

pub proof fn stakes_start(board: Board) { claim are_stakes(board, board.stall_count(), Stakes {}) }

pub proof fn stakes_grow(board: Board, stall: Stall, stakes: Stakes, as_red: Need, as_blue: Need) {
  require are_stakes(board, stall + 1, stakes), board.is_free(stall)
  require is_need(board.with_stall(:red, stall), as_red)
  require is_need(board.with_stall(:blue, stall), as_blue)
  claim are_stakes(board, stall, stakes.with_choice(as_red, as_blue))
}

pub proof fn placing_is_decided(game: Game, stakes: Stakes) {
  require game.stage == :placing, are_stakes(game.board, 0, stakes)
  claim best_play_winner(game) == favorite(stakes.need_if_sold(game.turn, 0), game.red_coins)

  prove every stall: Stall {
    if game.board.is_free(stall) {
      game.allows(:place(stall))
        and game.after(:place(stall))
          == open_lot(game.board.with_stall(game.turn, stall), game.red_coins)
    }
  }

  prove (best_play_winner(game) == game.turn)
    == has_winning_stall(game.board, 0, game.turn, game.red_coins)
}

pub proof fn offer_is_decided(game: Game, stakes: Stakes, price: Coins) {
  require game.stage == :offered(price), are_stakes(game.board, 0, stakes)
  decreases price
  claim best_play_winner(game) == favorite(offer_need(stakes, game.turn, price), game.red_coins)

  if game.allows(:buy) { placing_is_decided(game.after(:buy), stakes) }
  if price > 0 { offer_is_decided(game.after(:wait), stakes, price - 1) }
}

pub proof fn lot_is_decided(board: Board, stakes: Stakes) {
  require are_stakes(board, 0, stakes)
  claim every game: Game {
    if game.board == board and game.stage == :placing {
      best_play_winner(game) == favorite(stakes.need_if_sold(game.turn, 0), game.red_coins)
    }
  } by {
    placing_is_decided(game, stakes)
  }

  claim every game: Game {
    if game.board == board and game.stage is :offered(price) {
      best_play_winner(game) == favorite(offer_need(stakes, game.turn, price), game.red_coins)
    }
  } by {
    if game.stage is :offered(asked) { offer_is_decided(game, stakes, asked) }
  }
}

pub proof fn open_board_has_need(board: Board, stakes: Stakes) {
  require board.winner() is none, are_stakes(board, 0, stakes)
  claim is_need(board, offer_need(stakes, opener(board), total_coins))

  need = offer_need(stakes, opener(board), total_coins)
  prove every coins: Coins {
    best_play_winner(open_lot(board, coins)) == favorite(need, coins)
  } by {
    offer_is_decided(open_lot(board, coins), stakes, total_coins)
  }
}
