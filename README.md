# The Last Clean Towel

A folding puzzle, in HTML and SVG. Three cooks have to get through dinner with one kitchen towel. Each ticket needs a clean patch on top of it, and a hot pan needs several layers too. Wet sauce prints on whatever it's folded against. At closing time the towel opens out into a mirrored record of the evening.

    stet run --watch    # serves it at http://127.0.0.1:8080
    stet test           # some of the tests need Chromium
    stet test --scripts # also high-contrast mode, which needs Python 3
    stet release        # writes the site to site/dist

It's written in Stet, whose pages are experimental. It has been tried only in Chromium.

## Playing

- **Fold** by dragging the cloth, or by clicking an arrow beside it. Turning it over and unfolding are free. While the cloth moves, the arrows are hidden and take no click or tap, though the keyboard needn't wait.
- **Click a square** to move the patch, and then **hand it** to the cook.
- The **stain chart** shows both sides, each face's list of stains, and what your next move would spoil. Go to a face that's on top, and it's outlined on the towel. In high-contrast mode, a face that's on top has a thick frame, and one that would be stained has stripes.
- **Undo** goes all the way back, even after a reload. At closing time, its button or its keys take back the last hand-over and return to the counter, and the evening keeps its best and its star. "Play again" starts from a fresh towel without asking.
- **Hint** gives the next move, or a ticket to go back to. It needn't be certain: about once in a thousand positions that can still be won, it can't see a way, and more often at a banquet. So "Back to ticket" asks first, and says how many moves it would take back. If another tab changes the game while that question is up, nothing is taken back.
- **Start over** asks first too. Its yes lapses in the same way if another tab makes or takes back a move, or starts over, in that puzzle while the question is up. Another tab's hint doesn't count.
- At a banquet, **choose a cook** by their portrait or their waiting ticket, or by the keys O, B and W. A cook who can't be served can't be chosen, and the page says why. Choosing isn't a move, and lasts through folds. On opening and after a hand-over, the lowest-numbered ticket that may be served is chosen, and undoing a hand-over chooses its cook. A hint chooses the cook too. There, "Back to ticket" names the first hand-over that it would take back, or else the chosen ticket.
- A **star** takes the chef's number of folds or fewer, and no hints. The chef's needn't be the least possible, since beating the chef is part of the fun: evening 12 can be done in 5 folds, and the chef takes 7.
- An **attempt** lasts until "Start over" or "Play again" begins the next. Taking moves back, even all of them, reloading or visiting another puzzle doesn't end it. It begins unhinted, and is **hinted** from the moment that the page shows it any hint, followed or not. The score then adds "with hints", and "Start over" is offered even with no moves. A hint isn't a move, so by itself it doesn't make a puzzle "under way" or the one played last. Starting over does make it the one played last, even with no moves.
- A hinted finish counts toward the best like any other. The washing line shows the best towel and its folds, and a star if any attempt has earned one, so the two may come from different attempts. Games that were saved before hints counted are unhinted. A star that's been earned is never lost to a later hint.
- "How to play" lists the keys.

There are 52 weeks of evenings. Each week gets harder from Monday to Sunday, and ends with a banquet. An address such as `?evening=12` or `?banquet=2` gives everyone the same tickets. If it names both, a real evening wins, and if it names nothing real, it opens whichever was played last. What this page says of an evening goes for a banquet too, apart from rules 6 to 8.

Your games are kept in the browser. If an evening is open in two tabs, each takes up the moves that the other makes. Moves that you take back in one stay on show in the other, until you play on. A hint in either tab counts for both. If you start over in one, the moves that are still on show in the other keep their hints, and playing on from them brings that attempt back. A tab that's asked for a hint, and finds that it has missed some moves, shows those moves and no hint.

If the browser's storage is full, the game goes on, under a warning that can't be dismissed and goes only when a save works. It has a row at the top of the page and of the washing line, and a tag in the margin says "Not saved" however the page is scrolled. Once there's room, the next move or hint saves all of that tab's games, hints, bests and stars, and keeps what other tabs have saved. If another tab has played on in the same evening, its game wins: the page drops that move and shows the saved game, and keeps any best that was earned. A tab that has only taken moves back hasn't played on.

Only a move, an Undo or "Play again" gives way like that without asking. Where a hint would drop unsaved moves, in this puzzle or any other, the page asks first, and names the puzzles that another tab has played on in. A yes takes up their saved games, and a no changes nothing. Neither shows a hint or makes the attempt hinted. The questions of "Start over" and "Back to ticket" name such puzzles too. Any of these yeses lapses if another puzzle's unsaved moves have come to be at stake since it was asked.

If the save is erased or damaged while the page is open, it warns in the same places for as long as it has the only copy of anything, and the next move saves that again. Moves that you've taken back in another tab get no warning.

If the save can't be read, the page starts afresh and says so as it opens. The notice goes when it's dismissed, or at the first move that's saved. The first move or hint that's saved sets the old text aside under the key `last-clean-towel.unread`.

The owner accepts these limits:

- **A hint in one tab can cost the star of an attempt that was never shown one.** It happens when one tab starts over while another still shows the old attempt. Finishing the old one earns no star if a hint has been shown in any attempt since, and playing on from a hinted old one, even by Undo, makes the new one hinted.
- **A hint that was shown without room is forgotten by a reload,** even once there's room, unless a move or a hint has saved it first. The attempt can then earn a star.
- **Sixteen evenings repeat an earlier one exactly,** 14 Mondays and two Tuesdays. Evenings 8, 162, 218, 295 and 351 are one puzzle, and REVIEWS.md lists the rest.
- **A tab left open from an earlier release drops what only a later one saves.** It can still read the save, but its next move drops the record of which attempts are hinted, and the bests that were made with hints. So an attempt that was hinted counts as unhinted after that, though a hinted finish that's already been made gains no star by it. A tab from before banquets drops their games and bests too. The text that had them is left under `last-clean-towel.replaced`.

These must always hold:

- When the browser has room, a move that the page shows as made survives a reload, unless the player has taken it back in another tab. One that was made without room waits for the next move, and the page says that it isn't saved. No tab saves over a move that it wasn't showing.
- While a tab has a move, hint, best or star that isn't saved, the page says so, and the warning covers no control.
- Undo gives the game exactly as it was one move before, and never costs a best or a star. Undo and a reload both bring back what was wet and who had waited.
- Neither a hint nor "Start over" drops a move that the player hasn't agreed to lose.
- No click or tap presses an arrow that can't be seen.
- Finishing a hinted attempt never earns a star, and finishing an unhinted one in no more folds than the chef always does.
- When the browser has room, a reload never turns a hinted attempt into an unhinted one. A hint that was shown without room waits to be saved, as a move does.
- Every evening and every banquet can be finished, and no cook is served out of turn or handed a patch that doesn't meet their ticket.
- A stain spreads only while it's wet, by contact or its stated soaking depth. Drying takes no stain off.

## The rules

A *face* is one side of one square.

1. Every face keeps its own list of stains, and nothing comes off.
2. A fold takes all the layers. Each face then gains the wet stains of the face that's pressed against it. On an evening, sauce never dries, and nor do its prints. Scorch and cocoa are dry, and never spread.
3. A wipe stains the top of the patch, and both sides of as many layers as its ticket says that it soaks. If it soaks, it also prints on the face beneath those.
4. A cook takes a patch of the right size, either way round, if it's clean on top and thick enough under every square.
5. Each evening's tickets are written down from a chef's own folds, so it can always be finished.

### Banquets

Each week ends with a banquet, which has a 6 × 5 towel and twelve numbered tickets, four for each cook. The rules above hold, with three changes.

6. You choose whom to serve. Each cook's lowest-numbered unserved ticket is waiting.
7. A cook's wait is the number of hand-overs since their last, or since the start. While any cook with a ticket left has waited three or more, only such a cook with the longest wait may be served. In a tie, either may.
8. A ticket's sauce dries as soon as two more tickets have been served, on every face at once, prints included. It stays on each list, and is still a stain, but never prints again.

The 52 banquets all differ, and never change. Each is written down from a chef's route that takes at least six folds, and doesn't serve the tickets in their numbered order. Each opened within 0.4 seconds when it was timed in Chromium, and has to within two.

A hasty player may earn the star in at most one game of five. He keeps at most three folds in the towel, and takes a hand-over that needs the fewest new folds and then leaves the most clean faces, breaking ties at random. In 20 games of each banquet, **he earned the star in 11 of 1,040, or 1.1%.** The 52 were picked for being hard on him, and these are other games than the ones that picked them.

## What's proved

The claims are in site/src/rules, apart from those on taking moves back, in app.stet and state/hint.stet. Those about moves hold for `Service.play`, which makes every move on the page.

**Which moves are taken**

- Until closing time, a fold is made just when it has cloth on both sides of its line, and an unfold just when a fold is still in the towel. The towel can always be turned over.
- A cook is served just when it's their turn and rule 4 is met. An evening's tickets take their turns in numbered order, and a banquet's by rules 6 and 7.
- No ticket is served twice, and closing time comes just when all of them have been. Until then, it's always somebody's turn.
- After the last ticket, every move is refused, though Undo still works. A move that's refused changes nothing.

**Stains**

- A game starts with a clean, flat towel, and no move removes a stain. Turning over and unfolding change no face's list.
- After a fold, a face's list is the one that it had, and then the wet stains that it lacked of the face that's pressed against it, in that face's order and listed as printed. So a clean face that ends up outside, or against clean cloth, stays clean.
- A wipe adds its ticket's stain to the end of the lists of just the faces in rule 3, as wiped, soaked or printed, and changes no others.
- No list has a stain twice, and every stain is the mess of a ticket that has been served. Just scorch and cocoa are dry from the start.
- At a banquet, all but the last two tickets to be served have dried, and on an evening none has. Drying changes no face's list, and no fold spreads a stain that's dry or has dried. The count of hand-overs until a sauce dries is right.
- Wet sauce never lies against cloth that it hasn't printed on, whichever move came last.
- A forecast has just the clean faces that its move would stain.

**The cloth**

- A flap lands mirrored in the fold's line, upside down and on top, with its layers reversed.
- No two squares are ever in the same place, and the cloth never tears.
- Opening a fold puts the squares back, even after a wipe or a turn.

**Undo, saves and evenings**

- Replaying a game's moves, as a reload does, gives the very same game, with what was wet and who had waited. Replaying the first few, as Undo does, gives the game as it was then. A replay stops only at a move that the rules refuse.
- A save is refused just when the saved game has a playable move that the page wasn't showing, so a tab that has fallen behind can't save over another's game. A browser has no lock on its storage, though, so of two saves within a few milliseconds, one may be lost.
- A finished game that's saved becomes its evening's best, unless the best took fewer folds. An unfinished one never does, and a best is never replaced by one that took more folds. A damaged best, whose moves don't serve every cook, gives way to any finished game.
- Saving one evening leaves every other's game and best alone.
- When a tab saves again after the storage was full, another tab's saved game wins if it has a move that this tab has never had. Otherwise a game that this tab has changed is kept. Each tab keeps the bests that it has earned, or gets one that's as good.
- An evening has its day's size of towel and number of tickets, and so does a banquet.
- Someone who is on the chef's route is given the chef's next move as a hint, whatever they asked or took back before. A way through that's kept from an earlier hint never gives back one of the player's own moves.
- "Back to ticket" and "Start over" take moves back only after the player has said yes to a question, and the page has found that the yes still holds. What the question says, and telling when a yes has lapsed, are only tested.
- Asking for a hint saves only after the page has looked for unsaved moves that the save would drop and found none, or else after a yes to a question. Finding those moves is only tested.

**Hints and stars**

- Saving a game earns its evening a star just when the game is finished, its attempt is unhinted, and it took no more folds than the chef. No saved move, hint or fresh start costs a star, or changes another evening's.
- Saving a hint makes the attempt hinted, and changes no game or best, nor which was played last. It's refused just when the saved game has a move that the page wasn't showing.
- Saving a move or an Undo begins no attempt, and leaves a hinted one hinted. Starting over begins an unhinted one with no moves.
- While the saved attempt is hinted, it's hinted in every tab. A tab's attempt stops being hinted only when someone has started over, and the tab shows exactly the new attempt's moves.
- A tab that's in the saved attempt isn't charged with an earlier attempt's hints. That isn't so for a tab that still shows an old attempt after another has started over: it can be charged with the other's hints, and playing on from it can pass its own to the new attempt.
- When a tab saves again after the storage was full, neither tab loses a star that it has earned, and none is made up. Neither tab's hint is forgotten, unless the other has begun a later attempt and that attempt's game is the one that's kept.

### Where the proofs stop

- They're about calls that return. That a move never panics is only tested, down to the largest towel folded into one square.
- They end at the rules, and the page's use of those is only tested. That covers drawing the game, handing the patch to the chosen cook, showing the hint that the rules give, saving each move, saving each hint before it's shown, and remembering the last save and the attempt that's on show. So "a hinted attempt never earns a star" is proved only for a hint that the page has recorded.
- They share a few one-line definitions with the code: how many squares a towel has, whether one square is under another, which list is a face's, whether a list has a stain, which puzzles are banquets, and whether an attempt's record says that it's hinted. Those are only tested.

## What's checked on every call

The chef's route is played under the real rules before an evening or a banquet is shown, and so is a hint's route before it's offered. It's proved that neither check can be skipped. A game is checked to have its evening's towel, tickets and rules before it's saved.

## What's only tested

- That the generator succeeds. All 364 evenings and 52 banquets are made and played through.
- That the banquets differ, have four tickets for each cook, take the chef six folds or more and are served out of order, and the hasty player's figure. Those are in rules/banquet.tests. How soon they open was timed by hand.
- That no cook at a banquet waits more than four hand-overs, in any of the 1,980 orders of serving.
- That an evening never changes. rules/fingerprints.txt pins the towel, the tickets and the chef's moves of all 364, and rules/banquet_fingerprints.txt those of the banquets. Nine are tried on the page itself. `stet test --js site/src/rules/evening.tests` tries them all as JavaScript. Saves, stars and links rely on this, so don't renew the fingerprints to get a change through.
- That the towel always covers a rectangle, which faces are shown on top, the patch that's first offered, and the closing record. On every evening and at every banquet, the chef's game and a random one are compared after each move with a plain kitchen that stacks piles of faces, in rules/model.tests. That also checks each face's exact list, whose turn it is, what has dried, the forecasts and Undo.
- That the hint finds a way when there is one, and sees a last patch that's ready to hand over once you've left the chef's route. Its search is limited, and tries at most three folds at once, so it can send you back from a position that could still be won. Off the chef's route, its way isn't always the one with the fewest folds. A banquet has less cloth to spare, and there the search misses more often: it found no way from 6 of 192 positions on the chef's routes. So a hint there first tries picking up the rest of the chef's route.
- That the patch which a hint speaks of is the one that's marked, and its cook the one who is chosen.
- That the washing line shows the stars that were earned, that one tab catches up with another, and that a save from the first release still loads.
- That a hinted attempt is still hinted after a reload, which buttons begin a new one, and that a hint from an earlier attempt isn't held against another tab's new one. In state/attempt.tests, two tabs play, ask, start over and reload at random, and their scores and stars are compared with a plain account.
- That saving starts again once there's room. In state/tabs.tests, two tabs play at random while the storage fills and empties, and the save is compared with a plain account after each step.
- That the page warns of whatever a reload would lose, in sight and clear of every control. In views/unsaved.tests, a tab plays at random while the storage fills, empties or is erased, and is compared with one that has just been loaded.
- That a hidden arrow takes no click or tap, whatever has set the cloth moving.
- High-contrast mode. test/high_contrast.py turns forced colors on in Chromium, in both schemes, and checks the chart's marks, the contrast of the text, and that what's chosen or current looks different. It hasn't been tried with a real system's high-contrast theme.
- The warning and the notice about an unreadable save, which are ARIA alerts, and the labels that call a sauce dried. None has been tried with a real screen reader.
- Everything that's drawn or counted on the page, and choosing a cook, addresses, what leads on to what, dragging, touch, the keys, Undo at closing time and saving.

## The code

| In site/src | |
|-|-|
| rules/ | The towel, the tickets, whose turn it is, the generators and the hint's search. It has no vars or views. |
| state/ | The game in play, the pointer, the animation, the hint, the questions and the keys. |
| art/ | The cloth, the stains and the cooks, and the geometry of the stage. |
| views/ | The parts of the page, each with its styles. |

The page uses Stet's look, icons, dialogs and shortcuts. It leaves out extra/undo, which keeps its steps in memory, because here Undo replays the saved moves and so outlasts a reload. It leaves out extra/data_table, because the stain chart is a map of the towel with no rows to sort or filter, and tooltips, because the forecasts and lists of stains have to show on a touch screen too. It leaves out toasts, which float over the page, and the storage's own notice, because no warning about the save may cover a control. It leaves out tabs for choosing a cook, because the choice changes the patch, the chart and the rail, and not one panel.
