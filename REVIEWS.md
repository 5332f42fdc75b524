# Reviews

## 2027-01-08, of 86b4d56
There's one bug. It needs a failed save and a second tab. All of this was tried on the built site, in Chromium.

### Bug: once a save has failed and another tab has saved, a tab stops saving, and later matches are lost
**Input.** Two tabs, A and B, are open.
1. In A, start a 3 × 3 match against Old Gannet, and let it drop once.
2. Fill the site's localStorage with another key. In A, give up the match for one against Pip. A notice rightly says that it couldn't be saved. Press OK.
3. Remove that key, so that there's room from here on.
4. In B, let it drop once, and give up that match for one against Old Gannet. Close B.
5. In A, play that match to its end, by letting every price drop. Look at the logbook, reload, and look again.

**Right answer.** The logbook has three matches, before the reload and after: Lost against Old Gannet, Gave up against Pip, and Gave up against Old Gannet. README.md says that each match is counted exactly once, in any tab, and that a logbook that couldn't be saved is tried again at each move. A made many moves while there was room. If step 4 is done in A instead, both of the matches that were given up are kept.

**What it did.** Before the reload, A lists the two against Old Gannet, and not the one against Pip. After it, there's only the one against Pip. So the match of step 5 is lost, though it began and ended while storage had room, and no notice showed during it. If OK isn't pressed in step 2, the notice stays until the reload, and A's matches are lost all the same. If B clears the logbook after step 4, A goes on listing its old matches.

**The saved game has the same fault.** Friends play B2 at 2 and B3 at 4, to Red's call at 10. With storage full, buy in A, take C3 and press OK. Make room, wait two seconds, and let it drop in B. A should catch up, as all tabs share the game. But it stays in lot 4, and saves neither its moves nor a link that it then opens, with no new notice. A reload goes back to where B left it, at Blue's call at 9 in lot 3.

### For the owner to decide
README.md or the ticket allows each of these, but a player could be hurt or surprised.
- **Should a game have a link while its book is closed?** The ticket asks for one for any game in play. Copy link says to open the book first, even between friends. In a match that's under way, doing so gives it up.
- **May a match go uncounted when storage is full?** With one tab, give up a match by New game and reload. The new game was saved and the logbook wasn't, so the old match is gone. A notice did say that something couldn't be saved.
- **May a killed browser lose logged matches too?** Its losing a minute of moves was settled before there was a logbook. Two matches that were given up just before a kill were gone from the list and the score, and the first was in play again.
- **Should a link replace a finished game without asking?** It does, and there's no way back. Unless that game was a match or its link was copied, its review is lost.
- **Should Back open a link that was passed over?** Paste a link, and while the page asks, paste a finished game's link and agree. Back then opens the first link in its place, without asking.

### Tried, and found right
- **The proved rules, against a separate search.** 150 random 3 × 3 games were opened by links that another program wrote, with 0 to 24 starting coins. Every ledger had the right buyers, prices, purses, needs, mistakes and costly bids. A position from each had the right needs, and copied back as the same link. The needs also agreed in 40 late 4 × 4 positions.
- **87 bad links:** one link cut at each length and with each character wrong, illegal moves under a good checksum, and 100,000 characters. None changed the game.
- **Good links:** in a subfolder, with a query, over dialogs and other questions, over a match, over a save that's cut short, with a reload or Back during the question, while the solver was busy, and with storage or the clipboard refused.
- **Two tabs,** with about 2,500 random presses, keys, links and reloads. Nothing panicked, no closed book showed, and every match in which you'd taken a stall was counted. After presses at the same instant, both tabs showed the same game.
- **23 screen sizes,** from 320 px wide. The bid buttons stayed put, a notice covered none of them and no stall, and the review of 16 lots didn't scroll sideways.

## 2027-01-08, second review, of f6390aa
There are two more bugs. One hides lost work but needs full storage twice, and the other only hides words. No code has changed since the review above, so its bug is still open. This one looked elsewhere, on the built site in Chromium, where touch was emulated.

### Bug 1: once Hints has failed to save, later failed saves aren't announced, and a match is lost without warning
**Input.** One tab, on a first visit.
1. Start an open 3 × 3 game against Old Gannet. At your call at 12, fill the site's localStorage with another key, and press H. A notice rightly says that it couldn't be saved.
2. Remove that key, and let it drop. That move is saved. Wait for your call at 10, and press OK on the notice.
3. Start a match against Old Gannet. At your first call, fill the storage again.
4. Let every price drop until the match ends. Look at the logbook, reload, and look again.

**Right answer.** The notice goes by itself in step 2, and comes back at the first move of step 4. README.md says that if the browser can't save, "a notice says so until it's dismissed or a save works". Both do happen if step 1 has D in place of H.

**What it did.** In step 2, the notice stayed though moves were being saved. In step 4, no notice showed at any point, though nothing was saved, and the logbook listed the match as Lost. After the reload, the logbook was empty, and the match was back at your call at 12 in lot 1.

### Bug 2: on a narrow phone, the bid buttons hide the end of the auctioneer's words
**Input.** On a touch screen of 320 × 640, play Old Gannet on 3 × 3 with 20 coins, and look at your call at 20.

**Right answer.** All of "You can pay Old Gannet 20 for a stall, or drop it to 19, which Old Gannet can't pay" can be read. The page is meant to work from 320 px up, and that clause is what tells you that waiting is safe.

**What it did.** The third line, "which Old Gannet can't pay", lies behind Buy and Let it drop. The words are larger on a touch screen, and with a mouse they fit at the same size. It also happens at 328 px, and not at 336, with this machine's fonts.

### For the owner to decide
- **May a purchase scroll the bid buttons away?** They're never to move during a game. They keep their place on the page, but on a short screen Buy scrolls to the market, and nothing scrolls back. On a phone held sideways, at 667 × 375, they go 250 px down and out of sight, so you have to scroll for the next lot. Between friends at 375 × 553, Blue's go down 47 px, which leaves Red's about where Blue's were.
- **Should a link's odd purse carry over to New game?** A hand-made link may start Red with 0 coins, as README.md allows. New game's slider then stands at its least, 4, beside "You: 0", and starts a match with 0.

### Tried, and found right
- **Whole 4 × 4 games, against a separate solver.** In 120 random games, all 1,188 lots' reports had the right findings in the right order, with the right figures, stars, stall figures and worth. So did the charts, and the mistakes and costly bids of the 47 that were logged as wins.
- **Doing it twice.** A double click or tap on Back to the result doesn't press Play again, and one on a logged match's Review doesn't press Give up, though each can land there. Holding Enter on six buttons did no harm. Ctrl, Alt and ⌘ with D don't bid, and Caps Lock doesn't stop it.
- **Leaving and coming back.** A page that Back restored had caught up with another tab, kept its question or its unsaved moves, and finished its solving. A frozen tab caught up too.
- **The solver:** 60 changes of market with no growth in memory, a change while it took 8 seconds to load, changes with the server gone, and 3 × 3 after 4 × 4 had run out of memory.
- **The logbook:** dates near midnight, across summer time and in 1970 and 2200, and reviewing the 50th match when giving up pushes it off the list.
- **14 touch screens,** from 320 px wide. The bid buttons kept their place on the page, notices covered no stall or bid button, and neither the ledger nor the logbook scrolled sideways.
- **Other browsers' settings.** Copy link really copies on plain http. The page can be read in dark mode and with large text. With forced colors, the row of coins vanishes, but the purses' words remain.
