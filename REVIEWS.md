# Reviews

## 2027-01-09, at b8f357a

**No bug found.** The gaps below are for the owner to decide.

Tried, on the built page in Chromium:

- The ticket's seven cases, the last with a save that the earlier release wrote.
- 48 careless games of evenings and banquets, each then finished by hints if it wasn't over, and reloaded. None got a star, and the slowest hint took 3 seconds.
- 23 sessions of 40 random steps in two tabs: moves, Undo, hints, starting over, reloads, and really filling and emptying the storage. No finish that said "with hints" got a star.
- A save that's cut short, with and without room, a tab of the earlier release, and two saves in the same millisecond. Each did as README.md says.
- A game of 3,000 moves, a towel folded into one square, odd addresses, keys and Back under a dialog, a drag that ends off the towel, and double presses at nine screen sizes.

### For the owner to decide

Each was seen on evening 1, beginning with nothing saved. "The short game" is the ticket's: Hand it to Wen; Turn over; Fold the left 2 columns over; Hand it to Bashir; Unfold; Hand it to Odile; Fold the bottom 2 rows over; Hand it to Wen.

1. **Once the warning about full storage is dismissed, later moves are lost with no warning.** Fill the storage, and hand it to Wen. At 1366 × 768 the warning covers Unfold, Rotate patch, Undo and Hint until the page is scrolled, and its "Dismiss" lies right on Hint. Dismiss it, and finish the short game. The washing line shows "★ 2 folds", and the warning doesn't return, even on Tuesday. Load the page again, and Monday says "4 tickets". README.md says of a move made without room that "the page says that it isn't saved". Should it say so again, or keep a mark on show?
2. **Pressing Hint can drop unsaved moves without asking.** Open two tabs, and fill the storage. Play seven moves of the short game in the first. Make room, and Turn over in the second. Press H in the first: its seven moves are gone, with no question, hint or word of why. Two of the owner's rules meet here: "the saved game wins", and "a hint takes back no move unless the player has agreed to it". The next move would have dropped them too.
3. **A hint in one tab can cost the star of an attempt that was never shown one.** README.md allows both of these.
   - Play seven moves of the short game in one tab. In a second, Start over, Hint, and Start over. Finish in the first: "2 folds" and no star, though the hint belonged to an attempt that has ended.
   - Press Hint and finish the short game in one tab. In a second, Play again and make its first seven moves. Press Undo in the first. The second's towel doesn't change, but it now says "with hints", and finishing there earns no star.
4. **A hint that was shown without room is forgotten by a reload, even once there's room.** Play seven moves of the short game, fill the storage, and press Hint. The page warns that it couldn't save. Make room, reload, and hand it to Wen: "★ 2 folds". README.md says that such a hint waits for the next save, but the ticket's rule is only "when the browser has room".

The limit on an earlier release's tab is already accepted. It reaches finished games too: after that tab's move and a reload, a hinted finish says "under way" on the washing line, and Undo and the last hand-over earn its star.
