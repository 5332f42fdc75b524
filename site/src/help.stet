import widgets/dialog
import widgets/shortcuts
import ./commands
import ./game { total_coins }
import ./logbook { most_listed }

pub view Help(on.close) {
  <dialog.Dialog class="help" aria-label="The rules" on.close={on.close()}>
    <h2 tabindex="-1" autofocus>"From the boats to the street"</h2>
    <p>
      "Win by joining your two edges of the market with an unbroken row of stalls. Red goes from the lower left to the upper right, and Blue crosses the other way."
    </p>
    <h3>"Every stall is auctioned"</h3>
    <ol>
      <li>"A lot’s price starts at {total_coins}, which is all the coins there are."</li>
      <li>
        "You and your rival take turns to buy, or to let it drop by one. The lamps on the clock show who gets which price, and they swap with each lot."
      </li>
      <li>
        "The buyer pays the rival, and takes any free stall. Nobody can pay more than they hold."
      </li>
      <li>"At zero, whoever’s turn it is must take the placement."</li>
    </ol>
    <h3>"The price book"</h3>
    <p>
      "The page works out the fewest coins with which each side can force a win. Whoever holds the framed coin has enough. After the game, the review shows each move that gave up a forced win, and the bids that only cost coins."
    </p>
    <h3>"The closed book"</h3>
    <p>
      "To judge the prices yourself, choose the price book Closed in New game. Until that game ends, there are no needs, worth or hints, and nothing can be taken back. Open the book makes the rest of it an open game, for good."
    </p>
    <h3>"Matches and the logbook"</h3>
    <p>
      "A closed game against the computer is a match. Once you’ve bid, opening the book, starting another game, reviewing a logged one or opening a link gives it up. The logbook keeps your score, and lists the newest {most_listed} matches with your mistakes and costly bids. Whatever you take back or replay after a match is practice, and isn’t logged."
    </p>
    <h3>"Links"</h3>
    <p>
      "Copy link gives you an address that holds the game as it stands, to show someone or to ask what they’d do. Opening it puts that game in place of the current one, with the price book open. So a closed game has no link until it ends or you open the book."
    </p>
    <div class="wide-only">
      <h3>"Keys"</h3>
      <shortcuts.Sheet commands={commands.all}/>
    </div>
    <footer><button class="primary" on.click={on.close()}>"To the quay"</button></footer>
  </dialog.Dialog>
}
