import ./board { Board, Side }
import ./market { Market }

var board = Board { width: 4 }
var turn = Side.red

view Page() {
  <main class="flow narrow light">
    <h1>"Going Down at the Quay"</h1>
    <Market
      board={@board}
      placer={@turn}
      on.pick={
        if not @board.is_free(value) { return }
        @board = @board.with_stall(@turn, value)
        @turn = @turn.rival()
      }
    />
  </main>
}
