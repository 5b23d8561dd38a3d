# Reviews

## 2027-01-09, at b8f357a

**No bug found.** The gaps below are for the owner to decide.

Tried, on the built page in Chromium:

- The ticket's seven cases, the last with a save that the earlier release wrote.
- 48 careless games of evenings and banquets, each then finished by hints if it wasn't over, and reloaded. None got a star, and the slowest hint took 3 seconds.
- 23 sessions of 40 random steps in two tabs: moves, Undo, hints, starting over, reloads, and really filling and emptying the storage. No finish that said "with hints" got a star.
- A save that's cut short, with and without room, a tab of the earlier release, and two saves in the same millisecond. Each did as README.md says.
- A game of 3,000 moves, a towel folded into one square, odd addresses, keys and Back under a dialog, a drag that ends off the towel, and double presses at nine screen sizes.

### For the owner to decide

Each was seen on evening 1, beginning with nothing saved. "The short game" is the ticket's: Hand it to Wen; Turn over; Fold the left 2 columns over; Hand it to Bashir; Unfold; Hand it to Odile; Fold the bottom 2 rows over; Hand it to Wen.

1. **Once the warning about full storage is dismissed, later moves are lost with no warning.** Fill the storage, and hand it to Wen. At 1366 × 768 the warning covers Unfold, Rotate patch, Undo and Hint until the page is scrolled, and its "Dismiss" lies right on Hint. Dismiss it, and finish the short game. The washing line shows "★ 2 folds", and the warning doesn't return, even on Tuesday. Load the page again, and Monday says "4 tickets". README.md says of a move made without room that "the page says that it isn't saved". Should it say so again, or keep a mark on show?
2. **Pressing Hint can drop unsaved moves without asking.** Open two tabs, and fill the storage. Play seven moves of the short game in the first. Make room, and Turn over in the second. Press H in the first: its seven moves are gone, with no question, hint or word of why. Two of the owner's rules meet here: "the saved game wins", and "a hint takes back no move unless the player has agreed to it". The next move would have dropped them too.
3. **A hint in one tab can cost the star of an attempt that was never shown one.** README.md allows both of these.
   - Play seven moves of the short game in one tab. In a second, Start over, Hint, and Start over. Finish in the first: "2 folds" and no star, though the hint belonged to an attempt that has ended.
   - Press Hint and finish the short game in one tab. In a second, Play again and make its first seven moves. Press Undo in the first. The second's towel doesn't change, but it now says "with hints", and finishing there earns no star.
4. **A hint that was shown without room is forgotten by a reload, even once there's room.** Play seven moves of the short game, fill the storage, and press Hint. The page warns that it couldn't save. Make room, reload, and hand it to Wen: "★ 2 folds". README.md says that such a hint waits for the next save, but the ticket's rule is only "when the browser has room".

The limit on an earlier release's tab is already accepted. It reaches finished games too: after that tab's move and a reload, a hinted finish says "under way" on the washing line, and Undo and the last hand-over earn its star.

## 2027-01-09, at 2e40d43

**No bug found.** This review looked where the one above didn't. Its four gaps weren't tried again, and four smaller ones follow.

Tried, on the built page in Chromium:

- 46 whole games of evenings and banquets, by mouse and by touch, with dragged folds, detours and Undo. After each of about 1,700 moves, the towel, the chart, the forecast and the score matched a separate model of README.md's rules.
- 80 sessions of hasty clicks, keys, drags, Back and Forward, about 5,500 steps in all, without waiting for animations or hints. Nothing panicked, no hint was on show without "with hints", and a reload changed nothing.
- A save with all 416 puzzles finished. Each opened within 0.7 seconds, with the right reach for every stain, and the washing line had its stars in weeks 1 and 52.
- Storage that's blocked, or erased in a hinted game, a frozen tab, coming back from another page, and a browser killed two seconds after a finish.
- Two fingers, a canceled touch, a key or the other mouse button during a drag, Caps Lock and a Russian keyboard.
- Seven screens at 14 window sizes, from 280 to 3,440 pixels wide. No control was covered or out of reach.

The hint's misses were counted by calling the rules. It found a way from the start of every ticket on all 416 chef's routes, with the towel turned over twice to leave the route. In random games of evenings that went on to be won, it missed 7 of 4,787 positions, which is near README.md's one in a thousand.

### For the owner to decide

Each begins with nothing saved.

5. **Sixteen evenings repeat an earlier one exactly.** `?evening=8`, 162, 218, 295 and 351 have the same towel, tickets and chef's folds. So do 22, 155 and 337, and the pairs 15 and 267, 43 and 260, 64 and 302, 65 and 359, 78 and 190, 197 and 274, 204 and 288, 233 and 317, 253 and 344, and 281 and 358. That's 14 of the 52 Mondays, and two Tuesdays. README.md promises only that banquets differ, and that an evening never changes.
6. **"Start over" also drops moves that were made after its question was asked.** On evening 1, hand it to Wen, press "Start over", and leave the question up. In a second tab, play on to the short game's seventh move. Press "Fresh towel" in the first: the save has no moves, and the second tab loses all seven on a reload. The yes to "Back to ticket" lapses in that case. Should this one too?
7. **The fold arrows can be pressed while they're invisible.** On evening 1 at 1366 × 768, press "Fold the left 2 columns over". A tenth of a second later, click the moving cloth at (565, 438). That presses the unseen "Fold the bottom 2 rows over", and the score says "2 folds". It lasts for the 0.4 seconds of the animation, happens by touch too, and Undo takes the fold back.
8. **In high-contrast mode, the stain chart shows neither "on top" nor "would stain".** Open evening 1 with `forced-colors: active`. All 32 cells look the same, and those two entries of the key are blank. At a banquet, the chosen cook's name is white on pale yellow.
