# Reviews

## 2027-01-08, of 86b4d56
There's one bug. It needs a failed save and a second tab. All of this was tried on the built site, in Chromium.

### Bug: once a save has failed and another tab has saved, a tab stops saving, and later matches are lost
**Input.** Two tabs, A and B, are open.
1. In A, start a 3 × 3 match against Old Gannet, and let it drop once.
2. Fill the site's localStorage with another key. In A, give up the match for one against Pip. A notice rightly says that it couldn't be saved. Press OK.
3. Remove that key, so that there's room from here on.
4. In B, let it drop once, and give up that match for one against Old Gannet. Close B.
5. In A, play that match to its end, by letting every price drop. Look at the logbook, reload, and look again.

**Right answer.** The logbook has three matches, before the reload and after: Lost against Old Gannet, Gave up against Pip, and Gave up against Old Gannet. README.md says that each match is counted exactly once, in any tab, and that a logbook that couldn't be saved is tried again at each move. A made many moves while there was room. If step 4 is done in A instead, both of the matches that were given up are kept.

**What it did.** Before the reload, A lists the two against Old Gannet, and not the one against Pip. After it, there's only the one against Pip. So the match of step 5 is lost, though it began and ended while storage had room, and no notice showed during it. If OK isn't pressed in step 2, the notice stays until the reload, and A's matches are lost all the same. If B clears the logbook after step 4, A goes on listing its old matches.

**The saved game has the same fault.** Friends play B2 at 2 and B3 at 4, to Red's call at 10. With storage full, buy in A, take C3 and press OK. Make room, wait two seconds, and let it drop in B. A should catch up, as all tabs share the game. But it stays in lot 4, and saves neither its moves nor a link that it then opens, with no new notice. A reload goes back to where B left it, at Blue's call at 9 in lot 3.

### For the owner to decide
README.md or the ticket allows each of these, but a player could be hurt or surprised.
- **Should a game have a link while its book is closed?** The ticket asks for one for any game in play. Copy link says to open the book first, even between friends. In a match that's under way, doing so gives it up.
- **May a match go uncounted when storage is full?** With one tab, give up a match by New game and reload. The new game was saved and the logbook wasn't, so the old match is gone. A notice did say that something couldn't be saved.
- **May a killed browser lose logged matches too?** Its losing a minute of moves was settled before there was a logbook. Two matches that were given up just before a kill were gone from the list and the score, and the first was in play again.
- **Should a link replace a finished game without asking?** It does, and there's no way back. Unless that game was a match or its link was copied, its review is lost.
- **Should Back open a link that was passed over?** Paste a link, and while the page asks, paste a finished game's link and agree. Back then opens the first link in its place, without asking.

### Tried, and found right
- **The proved rules, against a separate search.** 150 random 3 × 3 games were opened by links that another program wrote, with 0 to 24 starting coins. Every ledger had the right buyers, prices, purses, needs, mistakes and costly bids. A position from each had the right needs, and copied back as the same link. The needs also agreed in 40 late 4 × 4 positions.
- **87 bad links:** one link cut at each length and with each character wrong, illegal moves under a good checksum, and 100,000 characters. None changed the game.
- **Good links:** in a subfolder, with a query, over dialogs and other questions, over a match, over a save that's cut short, with a reload or Back during the question, while the solver was busy, and with storage or the clipboard refused.
- **Two tabs,** with about 2,500 random presses, keys, links and reloads. Nothing panicked, no closed book showed, and every match in which you'd taken a stall was counted. After presses at the same instant, both tabs showed the same game.
- **23 screen sizes,** from 320 px wide. The bid buttons stayed put, a notice covered none of them and no stall, and the review of 16 lots didn't scroll sideways.
