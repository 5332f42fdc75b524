# Going Down at the Quay

This is a board game in a web page, for one person against the computer or for two friends at one screen. Two fishmongers, Red and Blue, race to link their boats to their street with an unbroken row of stalls, as in Hex. But they don't take turns to place. Each stall is sold as a *lot* at a falling-price auction, and the buyer pays the rival. So the game is about judging what a move is worth, and afterward the page shows you where you misjudged it.

## Start the page
With Stet installed, run this in the project's folder, and then open http://127.0.0.1:8080.

    stet run --watch

Here's how a game between friends can begin.

1. Press **New game**, choose **A friend** and **3 × 3**, and press **Open the market**. The price falls from 24 to 12, since each side holds 12 coins. The page says "Red’s call", and "Red can pay Blue 12 for a stall, or give Blue the choice at 11."
2. Press the red **Let it drop**. The price is 11, and the page says "Blue’s call".
3. Press **Buy for 11**. The page says "Blue, pick a stall". Red now holds 23 coins, and Blue holds 1.
4. Press the middle stall, **B2**. It turns blue, and lot 2 opens. The price falls to 23, and the page says "Red’s call".

Stet's pages are experimental, and this one has only been tried in Chromium.

## How to play
At each of your prices, press **Buy** or **Let it drop**, and after buying, pick a stall. Against the computer you can also *leave a bid*: press a price on the clock, and the page waits for it and buys. **New game** offers three computer rivals or a friend, a 3 × 3 or 4 × 4 market, a head start in coins, and the price book open or closed. **How to play** has the rules and the keys.

The page solves the whole game as it opens. That *price book* gives each position's *need*, which is the fewest coins with which a side can force a win. While the book is open, the purses show it as you play, and **Hints** marks the winning prices and stalls. Afterward, the review shows where you overpaid, waited too long or took the wrong stall, and lets you replay from there. It has a report on each lot, and a *ledger* of them all.

To test your own judgment, play the computer with the book closed. The **Logbook** keeps the score of those matches, and **Copy link** lets you show a game to someone else.

## Rules that must always hold
- Until a closed game ends or its book is opened, the page gives away nothing that the book knows about it, and no move can be taken back.
- Each match that ends or is given up is counted exactly once, and only clearing the logbook changes that, in any tab.
- Once there's room, every tab saves again, and each match that it holds is counted exactly once, unless the logbook has been cleared since.
- Nothing fails to save without a notice having said so.
- A link opens just the game that was copied, move for move, however either game has gone on since.
- No link leads to a position that the rules don't allow, or replaces an unfinished game in which a person has made a choice without asking.
- The bid buttons never move during a game, even when the book is opened, at any width from 320 px up. At each call, they're where the player left them on the screen, and hide none of the auctioneer's words.

## The other rules, by subject
SPEC.md has the owner's brief, and these rules add to it.

### The auction
- There are 24 coins, and every lot opens at 24. The clock skips a price that its side can't pay.
- Red hears the first lot's opening price, and the sides then take turns to open, whoever bought.
- A left bid lasts while its lot's price falls. A purchase, a take-back or a new game ends it, in whichever tab, and so does a reload.

### The price book
- A lot's *worth* is only a guide. It's half the difference that the placement makes to the need, rounded down.
- If the solver can't be loaded, or runs out of memory, the page says so. Two friends can still play, without needs, hints or a review, and a computer rival waits.

### The review
- Only a move that gives up a forced win is a *mistake*, so a side that never had one makes none, however it bids. A purchase is one when waiting forces a win and buying doesn't, which is what the brief's "waiting was better" means. Waits and stalls are judged in the same way.
- A purchase that only wastes coins is a *high price*, and the review calls it "a high price, but not a mistake".
- A *late wait* is letting a price drop that the side could have paid, where that raises its need and isn't a mistake. Its cost is the rise, with "no purse is enough" counted as 25. Each lot notes the costliest late wait of each side, the computer included, and the earlier one on a tie.
- Late waits and high prices are the *costly bids*. A lot's report explains them, and its row in the ledger lists them. They get no dot on the lot's tab, no Replay and no place in the result's count.
- A lot's report and its row in the ledger give their findings in the order played.
- The ledger's sentences can be read without scrolling sideways, from 320 px up.

### Starting again and going back
- New game, Play again and Take back are final. Only Replay can be undone.
- A replay can be undone for ten seconds, and longer while the pointer is on Undo, but not once a new game begins, a logged match is reviewed, a link is opened or another tab moves.
- New game starts from the nearest share of the coins that it offers, which is 4 to 20. A link's game may share the 24 coins in any way, as a save may, and Play again keeps that share.
- Reviewing a logged match or opening a link puts that game in place of the current one. Each asks first if the current game is unfinished and a person has made a choice in it. A finished game is replaced without asking, even when Back leads to the link.

### The closed book
- New game offers the price book Open or Closed. A first visit and older saves are open, and New game and Play again start from the choice that the current game began with.
- Until a closed game ends, the page gives no need, framed coin, worth, star, stall figure or hint, to screen readers either. Hints, Take back and their keys do nothing, and the Hints setting is kept. The book is only closed to people, so the computer still plays by it.
- **Open the book** makes the rest of the game an open one, for good. It only asks when that gives up a match, so before your first bid, or between friends, it opens at once.
- After a closed game ends, Take back and Replay work, but what follows is *practice*, with the book open.

### Matches
- A *match* is a closed game against the computer. It's *under way* from your first bid or stall until it ends, and waits that the rules force don't count. A left bid starts it when the clock first waits or buys for you.
- Opening the book, starting another game, reviewing a logged one or opening a link *gives up* a match that's under way, so each asks first. Reloading or closing the page gives up nothing.
- The clock goes on while a question shows. A match that ends meanwhile is won or lost, and a yes does nothing if another tab has changed to a different game.

### The logbook
- A match is entered when it ends or is given up, with its date, rival, market, your starting coins, and Won, Lost or Gave up. Practice, other open games and games between friends are never logged.
- **Logbook** lists the newest 50 matches, newest first. That's by the order in which they were entered, whatever the device's clock said. A match's date is the day that it ended or was given up, in the reader's time zone.
- A won or lost match also has a **Review** button, the count of your mistakes, and the total cost of your costly bids, as its review lists them. If the price book wasn't ready when it ended, it gets these figures by the time it's reviewed.
- Above the list is the score for each rival and market that you've played: won, lost, given up, and the fewest starting coins that you've won with. It includes the matches that have left the list.
- **Clear the logbook** asks first, and empties the list and the score for good. The logbook keeps a random number for each match that it has counted, even after it's cleared, so that none is counted again. That's about 17 bytes a match.
- The logbook can be read without scrolling sideways, from 320 px up.

### Links
- **Copy link** copies an address that holds the game as it stands, in play or over: its market, starting coins, rival and moves. A notice says that it's copied, and if the browser refuses, the page shows the address to copy by hand.
- A game has no link while its book is closed, since the link would show that game's needs and hints in another browser. So until it ends or its book is opened, Copy link only says to open the book first.
- A link needs no server, and is at most 100 characters longer than the page's own address. It has a checksum, against slips in copying it by hand.
- A link opens in a new tab or over a page that's showing, and then closes any dialog that was showing. An unfinished game plays on, and Take back goes through its earlier choices. A finished one opens at its review.
- A link's game has its price book open, so it's never a match, and Play again after it is open too. It keeps the computer's whims, so the same play gets the same replies.
- A link that's cut short, can't be read or breaks the rules changes nothing, and a notice says so.
- Anything after a # in the address is taken for a link. The address then goes back to the plain one, even if you decline or the link can't be opened.

### Saving
- The game is saved in the browser at each move. It outlasts a reload, as the logbook does.
- A killed browser may lose its last moves, up to a minute of them, and may lose a match from the logbook.
- A game or a logbook that can't be read is announced once, and gives way to a new one. Its text is kept in the browser, under "game.unread" or "logbook.unread".
- One that's spoiled while the page is open isn't announced, since what's on the screen goes on and replaces it.

### When a save fails
- If the browser can't save, the game goes on. A notice says so, and goes by itself once all is saved. After OK, it returns whenever the game, the logbook or Hints newly fails to save, but not for a failure that merely goes on.
- Whatever couldn't be saved is tried again at each move. The logbook and Hints are also tried again within a second of a pause in another tab's moves.
- A match may be lost from the logbook if the page closes or reloads before an announced failure is made good.
- What another tab has saved stands, whether that's moves, Hints or the logbook. A tab whose save failed catches up with it, drops its unsaved moves, and saves again from there.
- That tab adds its unsaved matches to the logbook, unless that has since been cleared. They go to the top of the list, with their own dates. A match that both tabs entered counts once, as first saved.
- A match that began and was still in play among a tab's dropped moves isn't logged. One that the tab gave up or finished is, even if another tab plays on in it.
- A clearing that couldn't be saved spares the matches that another tab has saved since, and is dropped if those are more than the list holds. For other tabs' unsaved matches, it counts from when it's saved.

### Several tabs
- All of a browser's tabs share the game and the logbook. A tab that hasn't yet heard of another's move drops its own move, take-back, replay, undo, new game, logged review, link or opening of the book, and catches up.
- The tab that moved last runs the clock and the computer's moves. Another takes over if it's 0.4 seconds late.
- A press may be lost when two tabs save within milliseconds, since a browser has no lock on its storage.

### The bid buttons and notices
- The page may bring the market into view for picking a stall. It scrolls back as soon as the next lot opens, so that by a person's next call the bid buttons are where they were on the screen, unless the player has scrolled since. That goes for a left bid's purchase too, and for a take-back or Play again.
- A double tap on a stall never bids. For 0.6 seconds after the page has scrolled back, the auction's panel takes no tap or click, though the keys work.
- Notices appear in the sky over the market, where they cover no stall or bid button while the page is scrolled to its top, as it is after a replay. A phone has room for two, and a third comes into view when one of those goes.

## What's proved
What's proved holds for every game that can be played, and `stet prove` checks it.

The rules of the game are proved in game.stet, board.stet and record.stet.
- The two purses always add up to 24, and nobody loses a coin except by their own purchase.
- A side can buy just when it holds the price. It pays that to the rival, and gets the placement.
- Waiting offers the lot to the rival for one coin less. At zero, buying is the only move.
- Every lot opens at 24. Red opens the first, and the sides then take turns.
- The buyer may pick any free stall. That gives them the stall, changes no other, and never wins the game for the rival.
- A side has won just when it has an unbroken row, as rows.stet defines that in rows and columns. The two can't both have one, and a full market always has a winner.
- A saved game's positions are those that its moves lead to by these rules. Adding a move or going back keeps its setup and its earlier moves.
- Take back leads to the last move in which a person had a choice.
- A book that began closed stays so until it's opened or the game ends, and no move closes it again. Going back is refused just while it's closed, and always leads to an open game.

The logbook's counting is proved in logbook.stet.
- A match is due to be entered at the move that ends it, and at no earlier move. One that's under way is also due when its book is opened or another game takes its place. Nothing else is ever due: not practice, an open game, a game between friends or one that was already over.
- Entering a match puts it first, keeps the newest 50, and adds one to the right count for its own rival and market, by who has the row. A win lowers the fewest coins if it began with fewer, and no other score changes.
- Entering a match that was ever counted changes nothing, even after a clearing, which empties the list and the score. No match is listed twice, and adding the figures later changes no match and no score.
- When a tab's unsaved matches are added to another tab's logbook, it then counts the matches of both and no others, or stays just as it was saved if more matches have been cleared from it since. Unless the tab has an unsaved clearing too, the score's total rises by one for each match that's new to it, and matches that were all saved first change nothing.

The writing and reading of links is proved in link.stet.
- A game has a link just when its book isn't closed. With its #, that adds at most 100 characters to an address.
- Reading a game's link gives the same market, starting coins, rival and moves. No link that's cut short gives any game.
- Any game that a link gives has an open book and only legal moves, since each is checked as the link is read.

The analysis is proved against best_play.stet, which is a short definition of best play under those same rules.
- The need that the book gives is exactly the fewest coins with which that side can force a win (book.stet).
- The solver ends, and leaves out no board that a game can reach. So the book has a need for every position of its market, and the computer has a legal move in every unfinished one. Old Gannet never gives up a forced win (solver.stet, rival.stet).
- A purchase is judged a mistake only if waiting would have forced a win and buying can't, and the other way round for a wait. No forced bid is a mistake, and nor is any move in a game that's already lost. A forced win changes hands at each mistake, and nowhere else (mistakes.stet).
- The review is given every lot that was placed, in order, with its real buyer, price and stall. Each has all the mistakes that were made in that lot, once and in order, and no others (lots.stet, findings.stet).
- A purchase is never a high price if it was free, finished the row or was the only way to win, or if waiting would have let the rival buy at the very next price and finish a row (findings.stet).
- A late wait that's noted was at a price that its lot fell past. The rules didn't force it, it wasn't a mistake, and its cost is exactly the rise in that side's need, by the book. A lot notes at most one for each side, in the order played, and leaves one out only for a costlier one by the same side, or an equal one that came first (late_waits.stet).
- The prices and stalls that the hints and the review find to be winning are just those that force a win. The advice on a bid says which of buying and waiting does, and says that there's no forced win just when that's so (hints.stet).

The proofs have these limits.
- They're about the rules, and not the page that uses them. None says what's drawn, what a button does, or that the page asks about the right position.
- None covers saving, or keeping tabs in step. So it's proved that a logbook counts no match twice, but not that every match reaches the saved one, or that a tab keeps track of those that haven't.
- The solver, the book and the rivals are proved always to give an answer, unless memory or the stack runs out. The claims about saved games, the logbook, links, the review and the hints hold whenever those give an answer, and that they do is only tested.

## What's checked as it runs
- A saved game's moves are checked against the rules whenever it's read or changed. One that fails to read gives way to a new game.
- A logbook is checked as it's read: each entry is a legal game against the computer, and there are at most 50, with none twice.
- A book is checked to be for the game's own market, whenever it's asked for a need.
- A save is checked against what another tab may have saved. The compiler makes sure that nothing writes to storage but the one function that checks, and those that keep the settings and the logbook. The check itself is only tested.

## What's only tested
The rest is tried on examples and on random play, which can miss a case.

These parts of the analysis are only tested.
- Tests check a lot's worth, the figure on each hinted stall, which other purchases are high prices and what they cost, and which stalls light up as the winning row.
- They check that a lot's report has all of its findings, in the order played. The proof that those are sorted trusts the code's own count of when each was played.
- They check the review's sentences, and the purses and needs that those quote. The expected figures come from a separate search, and include a 4 × 4 game of twelve lots.
- They check a logged match's mistakes and costly bids, how well Pip and Morag play, and the two opening needs that New game quotes, which are written out in record.stet.

All that the page draws and saves is only tested.
- Tests press the page's buttons and read back what it shows, including the chart, the ledger, left bids, taking back, the example above, and a tab that acts just before it hears of another tab's move.
- They check that the page shows nothing of a closed book, and that its buttons and keys take nothing back. Its views are given no book until the game ends or the book is opened.
- They check that the page asks before giving up or clearing, and enters each match that's due. One test has two tabs press buttons at random, and checks the count after each press.
- They check that the page copies a game's link, opens it, asks first and clears the address, and that a link with one character wrong is refused. The browser's refusal to copy is faked.
- They try a game and a logbook that can't be read or saved, and check that a tab saves again after a failure, and which matches its unsaved clearing spares. One test has two tabs give up matches and clear the logbook at random while storage fills and empties, and compares them after each move that had room.
- They check that each new failure to save is announced. One test compares the notice with a plain list of what's unsaved, after each of many random presses.
- A script runs the built site in Chromium with the solver's files missing or garbled, and with too little memory.

The layout is only measured in Chromium, at a sample of sizes from 320 px wide up.
- Tests check that the ledger and the logbook need no sideways scrolling.
- They check that the bid buttons stay put, even as the book is opened, and that notices cover neither them nor the stalls.
- They check that the auctioneer's words can all be read, for every rival, with touch or a mouse, in one set of fonts.
- They play whole games on four short touch screens, which Chromium emulates, to check that the buttons come back after a purchase and that a double tap on a stall doesn't bid.

Tests also compare the book with a plain search of the game, the finding of a row with a plain walk, the late waits with a pass through the saved moves, and the logbook with a plain list of every match. Those plain versions, like the spec functions that the claims use, are kept apart from the code that they check, so that one slip can't change both.

## Working on the code
    stet test --scripts  # runs the tests, some of which need Chromium, and one Python
    stet prove           # proves the claims
    stet release         # writes the site to site/dist

The code is all in site/src.

| Files | What they have |
|-|-|
| rows, board, game, record, lots | The rules, and a game as its list of moves |
| best_play, needs, numbering, solver, book | The price book and its proof |
| those ending in _lemmas | The steps of the longer proofs |
| rival, hints, mistakes, late_waits, findings | What's read from the book |
| auctioneer, remarks | The sentences of the auction and of the review |
| logbook | Which matches are entered, their list and the score |
| link | A game as the end of an address |
| session | The current game, which is saved and follows other tabs |
| playing, left_bids, auction_clock, going_back, commands | The moves that a person or the clock makes, Take back, Replay and the keys |
| replacing, questions, reviewing | Changing to another game, asking first, and opening the review |
| book_keeper, clerk | Fetching the book, and keeping it closed |
| log_keeper, settings | The saved logbook, and the saved Hints |
| keeping, draft, retrying | How those and the game are saved, and what happens when that fails |
| scrolling | The page's place on the screen |
| app, quay and the rest | The views, most with a style sheet of the same name |

A module's tests are in the .tests file of the same name. A subject that runs through several modules has a file of its own.

| Tests | What they have |
|-|-|
| failed_saves, failed_save_notice | What becomes of a change that can't be saved, and when the page says so |
| unreadable_saves | A saved game or logbook that can't be read |
| bid_buttons, notice_places | Where the bid buttons and the notices are on the screen |
| closed_book, giving_up, logged_review, opening_links | Those parts of the rules, as a player meets them |
| helpers, page_helpers | The sample games, and the steps that tests share |
| test/solver_faults.py | A solver that fails |

The solver runs as Wasm, in a worker. The 4 × 4 book has room for 43 million boards, at a byte each, and took about a second and a half to work out in Chromium. It hasn't been timed on a phone.

The dialogs, tabs, toasts, shortcuts, icons and tables are Stet's own. extra/undo is left out, since the saved list of moves is already the history, and taking back only shortens it. The chart is drawn by hand, as this copy of Stet has no part for charts.
