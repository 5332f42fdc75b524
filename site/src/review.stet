// The review of a finished game, a lot at a time.
import icons { Icon }
import widgets/tabs
import ./book { Book }
import ./dial { Dial }
import ./findings { Sale, findings_of }
import ./going_back
import ./harbor { Harbor }
import ./hints
import ./ledger { Ledger }
import ./mistakes { Mistake }
import ./remarks
import ./session

pub view Review(book: Frozen<Book>, sales: List<Sale>, on.close) {
  var shown: Int = sales.find_where(has_own_mistake) else 0
  sale = sales.get(@shown) else return

  <Harbor
    game={sale.once_paid()}
    placer={none}
    shows_hints={true}
    chosen={(sale.buyer(), sale.stall)}
  />
  <section class="panel corner review" id="review" tabindex="-1" autofocus aria-label="Review">
    <tabs.Tabs
      id="lots"
      aria-label="Lots"
      items={List.filled_by(sales.size, index => Int(index))}
      selected={@shown}
      on.select={@shown = value}
    >
      view label(index) {
        <span class="sr-only">"Lot "</span>
        "{index + 1}"
        if not sales[index].mistakes.is_empty() {
          <span class="flag" role="img" aria-label="with a mistake"></span>
        }
      }
    </tabs.Tabs>
    <tabs.Panel id="lots"><SaleReport book={book} sale={sale}/></tabs.Panel>
    <button class="ghost" on.click={on.close()}>"Back to the result"</button>
  </section>
  <Ledger
    book={book}
    setup={session.setup}
    sales={sales}
    shown={sale.lot.number()}
    on.show={
      @shown = value - 1
      Window.scroll_into_view("review")
    }
  />
}

fn has_own_mistake(sale: Sale) -> Bool {
  sale.mistakes.any(mistake => session.setup.is_person(mistake.game.turn))
}

view SaleReport(book: Frozen<Book>, sale: Sale) {
  <div class="report">
    <Dial
      opening={sale.lot.opening}
      price={sale.lot.price}
      starred={hints.winning_prices(book, sale.lot.opening)}
      above="Lot {sale.lot.number()} sold at"
      below="Worth about {book.worth(sale.offer.board)}"
    />
    <p class="key">
      "Buying at a starred price would force a win. Each free stall shows the coins that its buyer would then need."
    </p>
    <h2>{remarks.sale_summary(session.setup, sale)}</h2>
    <ul>
      for index, finding in findings_of(book, sale) key index {
        match finding {
          :mistake(mistake) => <MistakeNote book={book} mistake={mistake}/>
          :late_wait(wait) => <li class="late-wait">
            <strong>"A late wait, but not a mistake"</strong>
            <p>{remarks.late_wait_explanation(session.setup, wait)}</p>
          </li>
          :high_price(high) => <li>
            <strong>"A high price, but not a mistake"</strong>
            <p>{remarks.high_price_explanation(book, sale, high)}</p>
          </li>
          :fair_purchase => <li>
            <strong>"The purchase wasn’t a mistake"</strong>
            <p>{remarks.purchase_defense(book, sale)}</p>
          </li>
        }
      }
    </ul>
  </div>
}

view MistakeNote(book: Frozen<Book>, mistake: Mistake) {
  <li class="mistake side-{mistake.game.turn.name}">
    <strong>{remarks.mistake_title(session.setup, mistake)}</strong>
    if session.setup.is_person(mistake.game.turn) {
      <button class="small" on.click={going_back.replay(mistake)}>
        <Icon name={icons.rotate_ccw}/>"Replay"
      </button>
    }
    <p>{remarks.mistake_reason(book, mistake)}</p>
  </li>
}
