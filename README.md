# Going Down at the Quay

A board game in a web page. Two fishmongers race to link their boats to their street with an unbroken row of stalls, as in Hex. But they don't take turns to place: each stall is sold at a falling-price auction, and the buyer pays the rival.

    stet run --watch    # serves it at http://127.0.0.1:8080
    stet test           # some of the tests need Chromium
    stet prove
    stet release        # writes the site to site/dist

At each of your prices, press **Buy** or **Let it drop**, and after buying, pick a stall. Against the computer you can also press a price on the clock, to wait for it and buy. **New game** offers three computer rivals or a friend, a 3 × 3 or 4 × 4 market, and a head start in coins.

The page solves the whole game as it opens. That *price book* gives each position's *need*, which is the fewest coins with which a side can force a win. The purses show it as you play, and **Hints** marks the winning prices and stalls. Afterward, the review shows where you overpaid, waited too long or took the wrong stall, and lets you replay from there. The 4 × 4 book has room for 43 million boards, at a byte each, and took about a second and a half to work out in Chromium. It hasn't been timed on a phone.

Stet's pages are experimental, and this one has only been tried in Chromium.

## Where the brief was silent
- There are 24 coins, and every lot opens at 24. The clock skips a price that its side can't pay.
- Red hears the first lot's opening price, and the sides then take turns to open, whoever bought.
- "Waiting was better" means that waiting forces a win and buying doesn't. A purchase that only wastes coins is called "a high price, but not a mistake". Waits and stalls are judged in the same way.
- A lot's "worth" is only a guide: half the difference that the placement makes to the need, rounded down.
- The game is saved in the browser at each move, and all of its tabs share it.

## What's proved
The rules, in game.stet and board.stet:
- The two purses always add up to 24, and nobody loses a coin except by their own purchase.
- A side can buy just when it holds the price. It pays that to the rival, and gets the placement.
- Waiting offers the lot to the rival for one coin less. At zero, buying is the only move.
- A placement gives the buyer one free stall, and changes no other.

The analysis, against a short definition of best play under those same rules, in best_play.stet:
- In any position, a side holds the need that the book gives just when it can force a win (book.stet). For every board that the solver fills in, that's so however the coins are shared (solver.stet).
- A purchase is judged a mistake only if waiting would have forced a win and buying can't, and the other way round for a wait. No forced bid is a mistake, and nor is any move in a game that's already lost. Any move that gives up a forced win is judged one (mistakes.stet).
- The computer only chooses legal moves, and Old Gannet never gives up a forced win (rival.stet).

Those cover every answer that's given. That the book and the rivals always have an answer is only tested.

## What's only tested
- Finding an unbroken row, which the proofs take as given. It's compared with a plain walk for every set of stalls, and every full market is checked to have just one winner.
- Who opens each lot, and a lot's worth.
- Going through a game's moves for the review, and filing each mistake under its lot.
- All that the page draws, says and saves, including the hints, the chart, the ledger, left bids and taking back. The page tests read the figures back, mostly on the 3 × 3 market.

The book is also compared with a plain search of the game. No test covers a solver that fails to load, or a tab that moves just before it hears of another tab's move.

## The code
It's all in site/src.

| Files | What they have |
|-|-|
| board, game, record, lots | The rules, and a game as its list of moves |
| best_play, needs, numbering, solver, book | The price book and its proof. The solver runs as Wasm, in a worker |
| rival, hints, mistakes, remarks | What's read from the book |
| session, settings, commands | The page's state and its keys |
| app, quay and the rest | The views, most with a style sheet of the same name |

The dialogs, tabs, toasts, shortcuts, icons and table are Stet's own. extra/undo is left out, since the saved list of moves is already the history, and taking back only shortens it. The chart is drawn by hand, as this copy of Stet has no part for charts.
