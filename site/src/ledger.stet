// The whole game at a glance, as a chart and a table.
import fields
import extra/data_table { column }
import ./book { Book }
import ./chart { Chart, Reading }
import ./findings { Sale, findings_of }
import ./game { Game }
import ./needs { hopeless }
import ./record { Setup }
import ./remarks

pub data Line {
  lot: Int,
  buyer: Text,
  stall: Text,
  paid: Int,
  worth: Int,
  held: Int,
  need: Text,
  mistakes: Text,
  costly_bids: Text,
}

pub Line is fields.Fields

fn reading_of(book: Book, game: Game) -> Reading {
  Reading { held: game.red_coins, need: book.need(game, :red) }
}

fn line_of(book: Book, setup: Setup, sale: Sale) -> Line {
  after = reading_of(book, sale.once_placed())
  Line {
    lot: sale.lot.number(),
    buyer: setup.name(sale.buyer()),
    stall: sale.offer.board.name_of(sale.stall),
    paid: sale.lot.price,
    worth: book.worth(sale.offer.board),
    held: after.held,
    need: if after.need == hopeless { "lost" } else { "{after.need}" },
    mistakes: sale.mistakes.map(mistake => "{remarks.mistake_title(setup, mistake)}.").join(" "),
    costly_bids: findings_of(book, sale)
      .filter_map(finding => remarks.costly_bid_note(setup, finding))
      .join(" "),
  }
}

// `shown` and `on.show` have a lot's number.
pub view Ledger(book: Frozen<Book>, setup: Setup, sales: List<Sale>, shown: Int, on.show: Int) {
  live red = setup.name(:red)
  live positions = sales.map(sale => sale.lot.opening) + [sales[sales.size - 1].once_placed()]
  live columns = [
    column("lot", "Lot"),
    column("buyer", "Buyer"),
    column("stall", "Stall", sortable: false),
    column("paid", "Paid", numeric: true),
    column("worth", "Worth", numeric: true),
    column("held", "{@red} then held", sortable: false, numeric: true),
    column("need", "and needed", sortable: false, numeric: true),
    column("mistakes", "Mistakes", sortable: false, cell_class: "sentences"),
    column("costly_bids", "Costly, but not mistakes", sortable: false, cell_class: "sentences"),
  ]
  live lines = sales.map(sale => line_of(book, setup, sale))
  live table = data_table.table(@lines, line => "{line.lot}", @columns)

  <section class="panel ledger" aria-label="The ledger">
    <div class="tide">
      <div>
        <h2>"Keeping your head above water"</h2>
        <p>
          "The red line is the coins that {setup.whom(:red)} held, and the water is the coins that the position needed. "
          "At or above the water, {setup.whom(:red)} could force a win. Below it, {setup.name(:blue)} could."
        </p>
      </div>
      <Chart readings={@positions.map(game => reading_of(book, game))} shown={shown}/>
    </div>
    <data_table.Table table={@table} label="Sales" class="in-pane">
      view cell(line, field) {
        if field == "lot" {
          <button
            class="link row-link"
            aria-current={line.lot == shown}
            on.click={on.show(line.lot)}
          >
            "Lot {line.lot}"
          </button>
        } else {
          "{@table.cell_text(line, field)}"
        }
      }
    </data_table.Table>
  </section>
}
