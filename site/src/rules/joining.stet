// What's kept, and what's lost, when a tab's logbook has parted from the one that's stored.
part of logbook

// Joins a logbook that couldn't be saved to what other tabs have `stored` meanwhile. The save was
// `base` when the two parted.
pub fn Logbook.joined(self, base: Logbook, stored: Logbook) -> Logbook {
  // A saved game wins if it has a move that this tab has never had. Otherwise a game that this tab
  // has changed is kept, and one that it hasn't follows the save, unless that has been erased.
  claim every number: PuzzleNumber {
    (ours, theirs) = (@moves_in(number), stored.moves_in(number))
    if Puzzle(number) returns puzzle and puzzle.after(theirs) returns saved {
      is_known = saved.moves.is_prefix_of(ours) or saved.moves.is_prefix_of(base.moves_in(number))
      is_ours = ours != base.moves_in(number) or stored.saved_moves_in(number) is none
      result.moves_in(number) == if is_known and is_ours { ours } else { theirs }
    }
  }

  // Neither tab loses a best that it has earned, except to one that's as good.
  claim every number: PuzzleNumber {
    if @best_in(number) is some(ours) and finishes(number, ours) {
      result.does_as_well(number, ours)
    }
  }

  claim every number: PuzzleNumber {
    if stored.best_in(number) is some(theirs) and base.best_in(number) != theirs {
      if finishes(number, theirs) { result.does_as_well(number, theirs) }
    }
  }

  // Nor is either given one that nobody earned.
  claim every number: PuzzleNumber {
    result.best_in(number) == @best_in(number) or result.best_in(number) == stored.best_in(number)
  }

  // The same goes for stars.
  claim every number: PuzzleNumber {
    (ours, theirs) = (@unhinted_best_in(number), stored.unhinted_best_in(number))
    kept = result.unhinted_best_in(number)
    (kept == ours or kept == theirs)
      and is_no_worse(number, kept, ours)
      and (theirs == base.unhinted_best_in(number) or is_no_worse(number, kept, theirs))
  }

  // A hint that either tab knows of lapses only if the other has begun a later attempt, and it's
  // that attempt's game that's kept.
  claim every number: PuzzleNumber {
    result.keeps_hint(self, stored, number) and result.keeps_hint(stored, self, number)
  }

  // An attempt that neither tab has had a hint in stays unhinted.
  claim every number: PuzzleNumber {
    (ours, theirs) = (@attempt_at(number), stored.attempt_at(number))
    if result.attempt_at(number).is_hinted() {
      max(ours.last_hinted, theirs.last_hinted) >= min(ours.number, theirs.number)
    }
  }

  var joined = copy self

  // What another tab has played since is later than anything here.
  if stored.last_played() != base.last_played() and stored.has_been_played() {
    joined.latest = stored.latest
    joined.latest_banquet = stored.latest_banquet
  }

  for index in 1..=puzzles_in_year {
    invariant every n: PuzzleNumber {
      if n < index {
        joined_entry(n, @entry(n), base.entry(n), stored.entry(n)) returns _
          and joined.entry(n) == joined_entry(n, @entry(n), base.entry(n), stored.entry(n))
      } else {
        joined.entry(n) == @entry(n)
      }
    }

    number = PuzzleNumber(index)
    entry = joined_entry(number, @entry(number), base.entry(number), stored.entry(number))
    set_entry(edit joined, number, entry)
  }

  joined
}

// All that a logbook has on one puzzle. `game` is none if it has never been played.
data Entry { game: List<Move>?, best: List<Move>?, unhinted_best: List<Move>?, attempt: Attempt }

fn Entry.moves(self) -> [Move] {
  if @game is some(moves) { moves } else { [] }
}

fn Logbook.entry(self, number: PuzzleNumber) -> Entry {
  Entry {
    game: @saved_moves_in(number),
    best: @best_in(number),
    unhinted_best: @unhinted_best_in(number),
    attempt: @attempt_at(number),
  }
}

// It adds nothing to the save for a puzzle that nobody has touched.
fn set_entry(edit logbook: Logbook, number: PuzzleNumber, take entry: Entry) {
  Entry { game, best, unhinted_best, attempt } = take entry
  if game is some(moves) { map_for(edit logbook, :games, number)[number] = moves }
  set_bests(edit logbook, number, best, unhinted_best)
  if attempt != logbook.attempt_at(number) { logbook.attempts[number] = attempt }
}

fn joined_entry(number: PuzzleNumber, ours: Entry, base: Entry, theirs: Entry) -> Entry {
  winner = if their_game_wins(number, ours, base, theirs) { theirs } else { ours }
  Entry {
    game: winner.game,
    best: joined_best(number, ours.best, base.best, theirs.best),
    unhinted_best: joined_best(
      number, ours.unhinted_best, base.unhinted_best, theirs.unhinted_best,
    ),
    attempt: joined_attempt(ours, theirs, winner.moves()),
  }
}

// Making a puzzle takes a moment, so this and `joined_best` replay one only where the tabs
// disagree.
fn their_game_wins(number: PuzzleNumber, ours: Entry, base: Entry, theirs: Entry) -> Bool {
  if theirs.game is none or theirs.moves() == base.moves() { return false }
  if ours.moves() == base.moves() { return true }
  played = Puzzle(number).after(theirs.moves()).moves
  not ours.moves().starts_with(played) and not base.moves().starts_with(played)
}

fn joined_best(
  number: PuzzleNumber,
  ours: List<Move>?,
  base: List<Move>?,
  theirs: List<Move>?,
) -> List<Move>? {
  claim result == ours or result == theirs
  claim is_no_worse(number, result, ours)
  claim theirs == base or is_no_worse(number, result, theirs)

  if ours is none { return theirs }
  moves = theirs else return ours
  if theirs == base or not finishes(number, moves) { return ours }
  better_of(number, ours, moves)
}

// The later of the two attempts. If the moves that were `kept` aren't its own, they bring their
// hints with them.
fn joined_attempt(ours: Entry, theirs: Entry, kept: [Move]) -> Attempt {
  later = if ours.attempt.number > theirs.attempt.number { ours } else { theirs }
  earlier_number = min(ours.attempt.number, theirs.attempt.number)
  attempt = Attempt {
    number: later.attempt.number,
    last_hinted: max(ours.attempt.last_hinted, theirs.attempt.last_hinted),
  }

  if kept != later.moves() and attempt.has_hint_since(earlier_number) {
    attempt.hinted()
  } else {
    attempt
  }
}

// The puzzles in which a tab would lose moves that only it has, if `next` took the place of its
// logbook. The tab shows a game of this puzzle, and its other games were last saved as in `base`.
pub fn Logbook.outplayed(
  self,
  base: Logbook,
  next: Logbook,
  puzzle: Puzzle,
  shown: Service,
) -> List<PuzzleNumber> {
  List.filled_by(puzzles_in_year, index => PuzzleNumber(index + 1)).filter(number => {
    if number == puzzle.number { return next.has_parted_from(puzzle, shown) }
    held = @moves_in(number)
    not base.moves_in(number).starts_with(held) and not next.moves_in(number).starts_with(held)
  })
}

// Whether each has a move that the other lacks, so that taking up the saved game would drop some.
fn Logbook.has_parted_from(self, puzzle: Puzzle, shown: Service) -> Bool {
  @is_ahead_of(puzzle, shown) and not @game_in(puzzle).moves.starts_with(shown.moves)
}

// The rest is only for the claims on `joined`.

// Whether the puzzle's best finishes it in no more folds than these moves take.
spec fn Logbook.does_as_well(self, number: PuzzleNumber, moves: [Move]) -> Bool {
  @best_in(number) is some(kept)
    and finishes(number, kept)
    and count_folds(kept) <= count_folds(moves)
}

// Whether the best that's `kept` finishes in no more folds than the `other`, if that finishes at
// all.
spec fn is_no_worse(number: PuzzleNumber, kept: List<Move>?, other: List<Move>?) -> Bool {
  if other is some(moves) and finishes(number, moves) {
    kept is some(best) and finishes(number, best) and count_folds(best) <= count_folds(moves)
  } else {
    true
  }
}

spec fn Logbook.keeps_hint(self, from: Logbook, other: Logbook, number: PuzzleNumber) -> Bool {
  is_over = other.attempt_at(number).number > from.attempt_at(number).number
    and @moves_in(number) == other.moves_in(number)
  not from.attempt_at(number).is_hinted() or @attempt_at(number).is_hinted() or is_over
}
