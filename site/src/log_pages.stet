// The logbook, as the score and then the list of matches.
import fields
import locale
import extra/data_table { Query, column }
import widgets/dialog
import ./log_keeper
import ./logbook { Entry, Logbook, most_listed }
import ./record { Hall }
import ./replacing
import ./rival { Rival }

pub view LogPages(on.close) {
  <dialog.Dialog class="logbook" aria-label="The logbook" on.close={on.close()}>
    <header>
      <h2 tabindex="-1" autofocus>"The logbook"</h2>
      <button on.click={on.close()}>"Close"</button>
    </header>
    if log_keeper.logbook.entries.is_empty() {
      <p class="empty">
        "There are no matches yet. To begin one, press New game, and choose a computer rival and the price book Closed."
      </p>
    } else {
      <h3>"The score"</h3>
      <Scores logbook={log_keeper.logbook}/>
      <h3>"The newest matches"</h3>
      <Matches entries={log_keeper.logbook.entries} on.close={on.close()}/>
      <footer><button on.click={await log_keeper.clear()}>"Clear the logbook"</button></footer>
    }
  </dialog.Dialog>
}

pub data ScoreLine { rival: Text, market: Text, won: Int, lost: Int, gave_up: Int, fewest: Int? }
pub ScoreLine is fields.Fields

fn score_lines(logbook: Logbook) -> List<ScoreLine> {
  var lines = List<ScoreLine>()
  for rival in Rival.all {
    for hall in Hall.all {
      score = logbook.score(rival, hall) else continue
      lines.push(ScoreLine {
        rival: rival.title,
        market: hall.title,
        won: score.won,
        lost: score.lost,
        gave_up: score.gave_up,
        fewest: score.fewest_coins,
      })
    }
  }

  lines
}

view Scores(logbook: Logbook) {
  live columns = [
    column("rival", "Rival", sortable: false),
    column("market", "Market", sortable: false),
    column("won", "Won", sortable: false, numeric: true),
    column("lost", "Lost", sortable: false, numeric: true),
    column("gave_up", "Given up", sortable: false, numeric: true),
    column("fewest", "Fewest coins won with", sortable: false, numeric: true),
  ]
  live lines = score_lines(logbook)
  live table = data_table.table(@lines, line => "{line.rival} {line.market}", @columns)

  <data_table.Table table={@table} label="The score" class="in-pane scores"/>
}

pub data MatchLine {
  id: Int,
  date: Text,
  rival: Text,
  market: Text,
  coins: Int,
  outcome: Text,
  mistakes: Int?,
  costly_bids: Text?,
}

pub MatchLine is fields.Fields

fn match_line(entry: Entry) -> MatchLine {
  MatchLine {
    id: entry.record.id,
    date: locale.moment_date(entry.at),
    rival: entry.rival().title,
    market: entry.record.setup.hall.title,
    coins: entry.record.setup.red_coins,
    outcome: entry.outcome().title,
    mistakes: entry.slips?.mistakes,
    costly_bids: entry.slips?.coins.with_noun("coin", "coins"),
  }
}

view Matches(entries: List<Entry>, on.close) {
  live columns = [
    column("date", "Date", sortable: false),
    column("rival", "Rival", sortable: false),
    column("market", "Market", sortable: false),
    column("coins", "Starting coins", sortable: false, numeric: true),
    column("outcome", "Result", sortable: false),
    column("mistakes", "Mistakes", sortable: false, numeric: true),
    column("costly_bids", "Costly bids", sortable: false, numeric: true),
    data_table.actions_column("Its review", width: 96),
  ]
  live lines = entries.map(match_line)
  live table =
    data_table.table(@lines, line => "{line.id}", @columns, Query { page_size: most_listed })

  <data_table.Table table={@table} label="Matches" class="in-pane matches">
    view cell(line, field) {
      if field != "actions" {
        "{@table.cell_text(line, field)}"
      } else if entries.first_where(it => it.record.id == line.id) is some(entry)
          and entry.outcome() != :gave_up {
        <button
          class="small"
          on.click={if await replacing.open_logged(entry.record) != :canceled { await on.close() }}
        >
          "Review"
        </button>
      }
    }
  </data_table.Table>
}
