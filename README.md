# The Last Clean Towel

The Last Clean Towel is a folding puzzle that you play in a web browser. Three cooks have to get through dinner with one kitchen towel. Each of their tickets needs a clean patch on top of it, and a hot pan needs several layers too. You fold the towel to bring up a fresh face, but wet sauce prints on whatever it's folded against. At closing time the towel opens out into a mirrored record of the evening.

There are 52 weeks of puzzles. Each week has seven evenings, which get busier from Monday to Sunday, and ends with a banquet.

## Running and playing

The game is a page of HTML and SVG, written in Stet. Run these commands from the top of the project.

    stet run --watch    # serves it at http://127.0.0.1:8080
    stet test           # runs the tests, some of which need Chromium
    stet test --scripts # also tests high-contrast mode, which needs Python 3
    stet prove          # proves the claims
    stet release        # writes the site to site/dist

### Your first evening

Open http://127.0.0.1:8080/?evening=1. The towel is 4 × 4, so its two sides have 32 faces, and four tickets hang above it. Press these buttons in order, and leave each patch where the page puts it.

| | Press | What happens | Clean faces |
|-|-|-|-|
| 1 | Hand it to Wen | Wen leaves wet blueberry on a 2 × 2 corner of the front. | 28 |
| 2 | Turn over | Bashir's hot pan needs two layers. With the back up, the next fold will leave the blueberry on the outside. | 28 |
| 3 | Fold the left 2 columns over | This is the middle arrow above the towel. Clean cloth meets clean cloth, so nothing prints. | 28 |
| 4 | Hand it to Bashir | He leaves gravy on top, and it doesn't soak in. | 24 |
| 5 | Unfold | The back is up again, and still clean. | 24 |
| 6 | Hand it to Odile | Her red wine covers six faces, and soaks through to six that were stained already. | 18 |
| 7 | Fold the bottom 2 rows over | This is the middle arrow to the left. It makes two layers for Wen, though the wine prints on six more faces. | 12 |
| 8 | Hand it to Wen | The last ticket is served, and the towel opens out. | 6 |

The page says "Everyone fed, fold for fold with the chef." Now press "Monday, week 1" to see the washing line, where you choose a puzzle. Monday's towel hangs there with "★ 2 folds".

### The controls

- You **fold** by dragging the cloth, or by clicking an arrow. The arrows are hidden while the cloth moves, though the keyboard needn't wait. "How to play" lists the keys.
- You **click a square** to move the patch, and then **hand it** to the cook.
- The **stain chart** shows both sides, each face's list of stains, and what your next move would spoil. Go to a face that's on top, and it's outlined on the towel. In high-contrast mode, a face that's on top has a thick frame, and one that would be stained has stripes.
- **Undo** goes all the way back, even after a reload. At closing time, its button or its keys take back the last hand-over and return to the counter.
- **Hint** gives the next move, or a ticket to go back to. "Back to ticket" asks first, and says how many moves it would take back.
- **Start over** asks before it gives you a fresh towel. At closing time, "Play again" does the same without asking.
- At a banquet, you **choose a cook** by their portrait or their waiting ticket, or by the keys O, B and W. A cook who can't be served can't be chosen, and the page says why. Choosing isn't a move, and lasts through folds. On opening and after a hand-over, the lowest-numbered ticket that may be served is chosen. A hint chooses the cook too, and so does undoing their hand-over. "Back to ticket" names the first hand-over that it would take back, or else the chosen ticket.
- An **address** such as `?evening=12` or `?banquet=2` gives everyone the same tickets. If it names both, a real evening wins, and if it names nothing real, it opens whichever puzzle was played last.

## The rules

A *puzzle* is an evening or a banquet, and a *face* is one side of one square.

1. Every face keeps its own list of stains, and nothing comes off.
2. A fold takes all the layers. Each face then gains the wet stains of the face that's pressed against it. On an evening, sauce never dries, and nor do its prints. Scorch and cocoa are dry, and never spread.
3. A wipe stains the top of the patch, and both sides of as many layers as its ticket says that it soaks. If it soaks, it also prints on the face beneath those.
4. A cook takes a patch of the right size, either way round, if it's clean on top and thick enough under every square.
5. Each puzzle's tickets are written down from a chef's own folds. An evening's are served in their numbered order.

### Banquets

A banquet has a 6 × 5 towel and twelve numbered tickets, four for each cook. The rules above hold, with three changes.

6. You choose whom to serve. Each cook's lowest-numbered unserved ticket is waiting.
7. A cook's wait is the number of hand-overs since their last, or since the start. While any cook with a ticket left has waited three or more, only such a cook with the longest wait may be served. In a tie, either may.
8. A ticket's sauce dries as soon as two more tickets have been served, on every face at once, prints included. It stays on each list, and is still a stain, but never prints again.

### Stars and hints

9. Only folds count toward your score, so turning over and unfolding are free. A puzzle's *best* is its finished game with the fewest folds, hinted or not.
10. A finish earns a *star* just when its attempt is unhinted and it took no more folds than the chef. The chef's needn't be the least possible, since beating the chef is part of the fun: evening 12 can be done in 5 folds, and the chef takes 7.
11. An *attempt* lasts until "Start over" or "Play again" begins the next. Taking moves back, even all of them, reloading or visiting another puzzle doesn't end it.
12. An attempt begins unhinted, and is *hinted* from the moment that the page shows it any hint, followed or not. The score then adds "with hints", and "Start over" is offered even with no moves.
13. The washing line shows each puzzle's best towel and its folds, and a star if any attempt has earned one, so the two may come from different attempts.
14. A hint isn't a move, so by itself it doesn't make a puzzle "under way" or the one played last. Starting over does make it the one played last, even with no moves.

### What must always hold

- Every puzzle can be finished, and none ever changes. No cook is served out of turn, or handed a patch that doesn't meet their ticket.
- A stain spreads only while it's wet, by contact or its stated soaking depth.
- Undo gives the game exactly as it was one move before. Undo and a reload both bring back what was wet and who had waited.
- Stars are earned just as rule 10 says. Undo never costs a best or a star, and nor does a later hint.
- Neither a hint nor "Start over" drops a move that the player hasn't agreed to lose.
- When the browser has room, a move that the page shows as made survives a reload, unless the player has taken it back in another tab, and a reload never turns a hinted attempt into an unhinted one.
- No tab saves over a move that it wasn't showing.
- While a tab has a move, hint, best or star that isn't saved, the page says so, and the warning covers no control.
- No click or tap presses an arrow that can't be seen.

## What's proved

The claims are in site/src/rules, apart from those on taking moves back, in app.stet and state/hint.stet.

- **Moves.** Until closing time, a fold is made just when it has cloth on both sides of its line, an unfold just when a fold is still in the towel, and turning over always works. After that, every move is refused. A refused move changes nothing.
- **Serving.** A cook is served just when rule 4 is met and it's their turn by rules 5 to 7. No ticket is served twice, and until all have been, it's always somebody's turn. Every puzzle has its day's size of towel and number of tickets.
- **Stains.** A towel starts clean and flat, and its lists change exactly as rules 1 to 3 say, and in no other way. New stains go at the end, in order, marked as wiped, soaked or printed. Each is a served ticket's mess, and no list has it twice. Wet sauce never lies against cloth that it hasn't printed on.
- **Drying and forecasts.** Sauce dries just as rules 2 and 8 say, and the count of hand-overs until it does is right. A forecast has just the clean faces that its move would stain.
- **The cloth.** A flap lands mirrored in the fold's line, upside down and on top, with its layers reversed. No two squares share a place, and the cloth never tears. Opening a fold puts the squares back, even after a wipe or a turn.
- **Undo and reloading.** Replaying a game's moves, or the first few, gives the very same game as it was then. A replay stops only at a move that the rules refuse.
- **Hints.** Someone on the chef's route is given the chef's next move, whatever they asked or took back before. A way that's kept from an earlier hint never gives back one of the player's own moves.
- **Questions.** "Back to ticket" and "Start over" take moves back only after a yes that the page has found still holds. A hint saves only after the page has found no unsaved move that it would drop, or else after a yes. What a question says, when a yes has lapsed, and finding those moves are only tested.
- **Saving.** A save is refused just when the saved game has a playable move that the page wasn't showing. It leaves every other puzzle alone.
- **Bests and stars.** A saved finish becomes the best unless the best took fewer folds, and earns a star just as rule 10 says. An unfinished game does neither. No save makes a best worse or costs a star, but a damaged best, whose moves don't serve every cook, gives way to any finish.
- **Attempts.** Saving a hint makes the attempt hinted, and changes nothing else. Starting over begins an unhinted attempt with no moves, and no move or Undo begins one or clears its hint. A saved hint counts in every tab, and a tab's hint lapses only when it shows exactly a later attempt's moves. A tab that's in the saved attempt isn't charged with an earlier one's hints.
- **Saving again after the storage was full.** Another tab's game wins if it has a move that this tab has never had, and otherwise a game that this tab has changed is kept. Each tab keeps its stars, and its bests or ones as good, and none is made up. Neither's hint is forgotten, unless the game that's kept is the other's later attempt.

The chef's route is checked on every call, by playing it under the real rules before a puzzle is shown, and so is a hint's route. It's proved that neither check can be skipped. A game is also checked to have its puzzle's towel, tickets and rules before it's saved.

## What's only tested

The proofs are about calls that return, so it's only tested that a move never panics, down to the largest towel folded into one square. They also share a few small definitions with the code, which are only tested: a towel's number of squares, whether one is under another, which list is a face's, whether a list has a stain, which puzzles are banquets, where the save keeps a puzzle, and whether an attempt's record says that it's hinted.

The proofs end at the rules, and the page's use of those is only tested. So "a hinted attempt never earns a star" is proved only for a hint that the page has recorded.

- **The generators.** All 364 evenings and 52 banquets are made and played through. Two files of fingerprints in rules/ pin their towels, tickets and chef's moves. Nine are tried on the page, and `stet test --js site/src/rules/puzzle.tests` tries them all as JavaScript. Saves, stars and links rely on the fingerprints, so don't renew them to get a change through.
- **Banquets.** They all differ, and have four tickets for each cook. The chef takes at least six folds, and doesn't serve in numbered order. No cook waits more than four hand-overs, in any of the 1,980 orders of serving. Each has to open within two seconds, and took at most 0.4 when timed by hand.
- **A hasty player** may earn a banquet's star in at most one game of five. He keeps at most three folds in the towel, and takes a hand-over that needs the fewest new folds and then leaves the most clean faces, breaking ties at random. He earned it in 11 of 1,040 games, or 1.1%. The banquets were picked for being hard on him, by other games than these.
- **The towel.** In every puzzle, rules/model.tests compares the chef's game and a random one with a plain kitchen that stacks piles of faces. Beyond what's proved, that tests that the towel covers a rectangle, the faces on top, the patch that's first offered, and the closing record.
- **The hint's search** finds a way within its limits, and sees a last patch that's ready to hand over. The patch and the cook that a hint speaks of are the ones that are chosen.
- **Tabs and saving.** Tabs play, ask, start over and reload at random while the storage fills, empties or is erased. Their saves, scores and stars are compared with plain accounts, and they have to warn of whatever a reload would lose. Saves from earlier releases still load.
- **The page.** Tests cover all that's drawn or counted, the controls, addresses, dragging, touch, the keys, and "Your first evening" as it's written above. test/high_contrast.py checks the chart's marks, the text's contrast and what's chosen, with forced colors in both schemes.

## Saving and tabs

Your games are kept in the browser. Those that were saved before hints counted are unhinted.

**Two tabs can play the same puzzle.** Each takes up the moves that the other makes, and a hint in either counts for both. Moves that you take back in one stay on show in the other until you play on, and get no warning that they're unsaved. If you start over in one, the moves that are still on show in the other keep their hints, and playing on from them brings that attempt back. A tab that's asked for a hint, and finds that it has missed some moves, shows those moves and no hint.

**If the browser's storage is full,** the game goes on, under a warning that can't be dismissed and goes only when a save works. It has a row at the top of the page and of the washing line, and a tag in the margin says "Not saved" however the page is scrolled. Once there's room, the next move or hint saves all of that tab's games, hints, bests and stars, and keeps what other tabs have saved.

**If another tab has played on** in the same puzzle meanwhile, its game wins, though any best that was earned is kept. A tab that has only taken moves back hasn't played on. A move, an Undo or "Play again" gives way without asking: the page drops that move and shows the saved game. Where a hint would drop unsaved moves, in this puzzle or any other, the page asks first, and names the puzzles that another tab has played on in. A yes takes up their saved games, and a no changes nothing. Neither shows a hint or makes the attempt hinted. The questions of "Start over" and "Back to ticket" name such puzzles too.

**A yes can lapse,** and then nothing is taken back. A yes to "Start over" or "Back to ticket" lapses if another tab makes or takes back a move, or starts over, in that puzzle while the question is up. Another tab's hint doesn't count. Any yes lapses if another puzzle's unsaved moves have come to be at stake since it was asked.

**If the save is erased or damaged** while the page is open, the page warns in the same places for as long as it has the only copy of anything, and the next move saves that again.

**If the save can't be read** as the page opens, the page says so and starts with no games. The notice goes when it's dismissed, or at the first move that's saved. The first move or hint that's saved sets the old text aside under the key `last-clean-towel.unread`.

## Limits

The owner accepts these four limits.

- **A hint in one tab can cost the star of an attempt that was never shown one.** It happens when one tab starts over while another still shows the old attempt. Finishing the old one earns no star if a hint has been shown in any attempt since, and playing on from a hinted old one, even by Undo, makes the new one hinted.
- **A hint that was shown without room is forgotten by a reload,** even once there's room, unless a move or a hint has saved it first. The attempt can then earn a star.
- **Sixteen evenings repeat an earlier one exactly,** of which 14 are Mondays and two are Tuesdays. Evenings 8, 162, 218, 295 and 351 are one puzzle, and so are 22, 155 and 337. The pairs are 15 and 267, 43 and 260, 64 and 302, 65 and 359, 78 and 190, 197 and 274, 204 and 288, 233 and 317, 253 and 344, and 281 and 358.
- **A tab left open from an earlier release drops what only a later one saves.** It can still read the save, but its next move drops the record of which attempts are hinted, and the bests that were made with hints. So an attempt that was hinted counts as unhinted after that, though a hinted finish gains no star unless it's undone and finished again. A tab from before banquets drops their games and bests too. The text that had them is left under `last-clean-towel.replaced`.

These three hold as well.

- **The hint can miss a way.** Its search is limited, and tries at most three folds at once, so it sends you back from about one in a thousand positions that could still be won. A banquet has less cloth to spare, and there the search found no way from 6 of 192 positions on the chef's routes, so a hint there first tries picking up the rest of that route. Off the chef's route, the hint's way isn't always the one with the fewest folds.
- **A browser has no lock on its storage,** so of two saves within a few milliseconds, one may be lost.
- **The page has been tried only in Chromium,** and Stet's pages are experimental. It hasn't been tried with a real system's high-contrast theme. Nor has a real screen reader been tried on the warning and the notice about the save, which are ARIA alerts, or on the labels that call a sauce dried.

## The code

| In site/src | What's there |
|-|-|
| rules/ | The towel, the turns, the logbook, the hint's search and the two generators are here. It has no vars or views. |
| state/ | game.stet has the game on show, and rests on address.stet and saving.stet. The offer, the hint, the questions, the pointer, the animation and the keys have a file each. |
| art/ | These files draw the cloth, the stains and the cooks. |
| views/ | These are the parts of the page, each with its styles. |

The spec functions and the tests' slow models look like copies of the code on purpose, so keep them apart from what they check.

The page uses Stet's look, icons, dialogs and shortcuts. It leaves out extra/undo, which keeps its steps in memory, because here Undo replays the saved moves and so outlasts a reload. It leaves out extra/data_table, because the stain chart is a map of the towel with no rows to sort or filter, and tooltips, because the forecasts and lists of stains have to show on a touch screen too. It leaves out toasts, which float over the page, and the storage's own notice, because no warning about the save may cover a control. It leaves out tabs for choosing a cook, because the choice changes the patch, the chart and the rail, and not one panel.
