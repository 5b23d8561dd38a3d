// What the browser keeps between visits. It holds games as moves, which are replayed under the
// rules.
import json { Json }
import ./attempt { Attempt }
import ./calendar {
  EveningNumber, PuzzleNumber, Week, banquet_in, day_of, is_banquet, puzzles_in_year, week_of,
}
import ./puzzle { Puzzle }
import ./service { Move, Service, count_folds }

part joining

// The maps go by the puzzle's number, and a best is the finished game that took the fewest folds.
// Banquets have their own fields, so that a tab that's still running an earlier release can read
// the rest. `best` and `best_banquets` have only unhinted games, since those decide the stars, in
// an earlier release too.
pub type Logbook {
  latest: EveningNumber,
  in_progress: Map<Int, List<Move>>,
  best: Map<Int, List<Move>>,
  // It's none if an evening has been played since.
  latest_banquet: Week? = none,
  banquets_in_progress: Map<Int, List<Move>> = Map(),
  best_banquets: Map<Int, List<Move>> = Map(),
  attempts: Map<Int, Attempt> = Map(),
  // A puzzle is here only while a hinted game is its best.
  best_with_hints: Map<Int, List<Move>> = Map(),
}
  // A finished towel is only ever replaced by one that took no more folds.
  claim every method {
    every number: PuzzleNumber {
      if (old self).best_in(number) is some(kept) and finishes(number, kept) {
        @best_in(number) is some(now) and count_folds(now) <= count_folds(kept)
      }
    }
  }

pub Logbook is Json

// A save can be damaged or written by hand, so a best counts only if its moves serve every cook.
fn finishes(number: PuzzleNumber, moves: [Move]) -> Bool {
  spec played = Puzzle(number).after(moves).moves
  claim result
    == (played.count(move => move is :hand_over(_) | :serve(_, _)) == day_of(number).tickets)

  puzzle = Puzzle(number)
  puzzle.after(moves).is_over()
}

pub fn Logbook.new() -> Logbook {
  claim every number: PuzzleNumber {
    result.moves_in(number).is_empty() and result.best_in(number) is none
  }

  claim every number: PuzzleNumber { not result.attempt_at(number).is_hinted() }

  Logbook { latest: 1, in_progress: Map(), best: Map() }
}

type Shelf = games | unhinted_bests

// The map that has this puzzle's game, or its unhinted best. Nothing else picks between the
// evenings' maps and the banquets'. Like `set_bests`, it isn't a method, since it's for its callers
// to see that no best gets worse.
fn map_for(logbook: Logbook, shelf: Shelf, number: PuzzleNumber) -> edit Map<Int, List<Move>> {
  match (shelf, is_banquet(number)) {
    (:games, false) => logbook.in_progress
    (:games, true) => logbook.banquets_in_progress
    (:unhinted_bests, false) => logbook.best
    (:unhinted_bests, true) => logbook.best_banquets
  }
}

pub fn Logbook.last_played(self) -> PuzzleNumber {
  if @latest_banquet is some(week) { banquet_in(week) } else { @latest }
}

// A banquet leaves `latest` as it was, for an earlier release to open on.
fn Logbook.set_last_played(edit self, number: PuzzleNumber) {
  if is_banquet(number) {
    @latest_banquet = week_of(number)
  } else {
    @latest = number
    @latest_banquet = none
  }
}

// A hint by itself is saved too, but isn't play.
pub fn Logbook.has_been_played(self) -> Bool { @saved_moves_in(@last_played()) is not none }

// It's none if the puzzle has never been played.
fn Logbook.saved_moves_in(self, number: PuzzleNumber) -> read List<Move>? {
  map_for(self, :games, number).get(number)
}

pub fn Logbook.moves_in(self, number: PuzzleNumber) -> [Move] {
  if @saved_moves_in(number) is some(moves) { moves } else { [] }
}

pub fn Logbook.best_in(self, number: PuzzleNumber) -> List<Move>? {
  if @best_with_hints.get(number) is some(moves) { moves } else { @unhinted_best_in(number) }
}

pub fn Logbook.unhinted_best_in(self, number: PuzzleNumber) -> List<Move>? {
  map_for(self, :unhinted_bests, number).get(number)
}

pub fn Logbook.has_star(self, puzzle: Puzzle) -> Bool {
  claim if result {
    @unhinted_best_in(puzzle.number) is some(moves)
      and count_folds(moves) <= count_folds(puzzle.route)
      and puzzle.after(moves).served == puzzle.tickets.size
  }

  @unhinted_best_in(puzzle.number) is some(moves)
    and count_folds(moves) <= puzzle.par()
    and puzzle.after(moves).is_over()
}

// It isn't a method, since it's for its callers to see that no best gets worse.
fn set_bests(
  edit logbook: Logbook,
  number: PuzzleNumber,
  best: List<Move>?,
  unhinted: List<Move>?,
) {
  if unhinted is some(moves) {
    map_for(edit logbook, :unhinted_bests, number)[number] = moves
  }

  if best is some(moves) and best != unhinted {
    logbook.best_with_hints[number] = moves
  } else {
    _ = logbook.best_with_hints.swap_remove(number)
  }
}

// The attempt that the saved game belongs to.
pub fn Logbook.attempt_at(self, number: PuzzleNumber) -> Attempt {
  @attempts.get(number) else Attempt {}
}

// The attempt of a tab that shows these moves, and was last `known` to be in that one. After
// another tab has started over, moves that are still on show belong to the earlier attempt.
pub fn Logbook.attempt_shown(self, number: PuzzleNumber, moves: [Move], known: Attempt) -> Attempt {
  // A hint that's saved counts in every tab. One that a tab knows of lapses only once a later
  // attempt has been begun, and the tab shows just that attempt's moves.
  claim if @attempt_at(number).is_hinted() { result.is_hinted() }
  claim if known.is_hinted() and not result.is_hinted() {
    @attempt_at(number).number > known.number and moves == @moves_in(number)
  }

  // A tab that's in the saved attempt isn't charged with any other's hints.
  claim if known == @attempt_at(number) { result == known }

  saved = @attempt_at(number)
  if saved.number > known.number and moves == @moves_in(number) { return saved }
  if saved.has_hint_since(known.number) { known.hinted() } else { known }
}

// Whether there's no trace of the moves that a tab shows, or of its attempt's hint, as when the
// save has been erased. Another tab's Undo or "Start over" does leave one.
pub fn Logbook.has_lost(self, number: PuzzleNumber, moves: [Move], known: Attempt) -> Bool {
  (not moves.is_empty() and @saved_moves_in(number) is none)
    or (known.is_hinted() and not @attempt_at(number).has_hint_since(known.number))
}

// The puzzle's saved game, as far as the rules let it be played.
pub fn Logbook.game_in(self, puzzle: Puzzle) -> Service { puzzle.after(@moves_in(puzzle.number)) }

// Whether the saved game has a move that this one lacks, as it does once another tab has played on.
pub fn Logbook.is_ahead_of(self, puzzle: Puzzle, shown: Service) -> Bool {
  not shown.moves.starts_with(@game_in(puzzle).moves)
}

// Saves `next`, which the player made from the game that they were `shown` in the attempt that's
// `known` to their tab, and returns whether it did.
pub fn Logbook.note(
  edit self,
  puzzle: Puzzle,
  shown: Service,
  known: Attempt,
  next: Service,
) -> Bool {
  require next.queue.tickets == puzzle.tickets and next.towel.cloth == puzzle.cloth
  require next.queue.rules == day_of(puzzle.number).rules()

  spec number = puzzle.number

  // Nobody saves over a move that they haven't been shown, and nothing else stops a save.
  spec saved = puzzle.after((old self).moves_in(number))
  claim result == saved.moves.is_prefix_of(shown.moves)
  claim if result {
    @last_played() == number and @moves_in(number) == next.moves
  } else {
    identical(self, old self)
  }

  // A finished game becomes the best unless the best finishes the puzzle in fewer folds. An
  // unfinished one never does.
  spec is_finished = next.served == next.queue.tickets.size
  spec is_outdone = (old self).best_in(number) is some(kept)
    and finishes(number, kept)
    and count_folds(kept) < count_folds(next.moves)
  claim if result and is_finished and not is_outdone {
    @best_in(number) == next.moves
  } else {
    @best_in(number) == (old self).best_in(number)
  }

  // No move begins an attempt, and what's saved is hinted just when the tab's attempt is.
  spec is_hinted = (old self).attempt_shown(number, shown.moves, known).is_hinted()
  claim @attempt_at(number).number == (old self).attempt_at(number).number
  claim if result { @attempt_at(number).is_hinted() == is_hinted }

  // Finishing an unhinted attempt in no more folds than the chef earns a star. Nothing else does,
  // and nothing costs one.
  spec earns_star =
    is_finished and not is_hinted and count_folds(next.moves) <= count_folds(puzzle.route)
  claim if result and Puzzle(number) returns made and identical(made, puzzle) {
    if (old self).has_star(puzzle) returns had_star and @has_star(puzzle) returns has_star {
      has_star == (had_star or earns_star)
    }
  }

  claim if is_hinted {
    @unhinted_best_in(number) == (old self).unhinted_best_in(number)
  }

  // Every other puzzle keeps its game in progress, its bests and its attempt.
  claim every other: PuzzleNumber {
    if other != number { @agrees_with(old self, other) }
  }

  if @is_ahead_of(puzzle, shown) { return false }
  if @attempt_shown(puzzle.number, shown.moves, known).is_hinted() {
    @attempts[puzzle.number] = @attempt_at(puzzle.number).hinted()
  }

  @set_last_played(puzzle.number)
  map_for(edit self, :games, puzzle.number)[puzzle.number] = next.moves
  if next.is_over() {
    prove if puzzle.after(next.moves) returns replayed { replayed.is_over() }
    best = better_of(puzzle.number, @best_in(puzzle.number), next.moves)
    var unhinted = @unhinted_best_in(puzzle.number)
    if not @attempt_at(puzzle.number).is_hinted() {
      unhinted = better_of(puzzle.number, unhinted, next.moves)
    }

    set_bests(edit self, puzzle.number, best, unhinted)
  }

  true
}

// Saves that a hint is given for the game that's `shown`, unless another tab has played on.
pub fn Logbook.note_hint(edit self, puzzle: Puzzle, shown: Service) -> Bool {
  spec number = puzzle.number
  claim result == (old self).game_in(puzzle).moves.is_prefix_of(shown.moves)
  claim if result { @attempt_at(number).is_hinted() } else { identical(self, old self) }
  claim @attempt_at(number).number == (old self).attempt_at(number).number

  // A hint isn't a move, so it changes no game, best or star, nor which was played last.
  claim identical(self, Logbook { ..old self, attempts: @attempts })
  claim every other: PuzzleNumber {
    if other != number { @agrees_with(old self, other) }
  }

  if @is_ahead_of(puzzle, shown) { return false }
  @attempts[puzzle.number] = @attempt_at(puzzle.number).hinted()
  true
}

// Begins the next attempt with a fresh towel, unless another tab has played on.
pub fn Logbook.start_over(edit self, puzzle: Puzzle, shown: Service) -> Bool {
  spec number = puzzle.number
  claim result == (old self).game_in(puzzle).moves.is_prefix_of(shown.moves)
  claim if result {
    @moves_in(number).is_empty()
      and not @attempt_at(number).is_hinted()
      and @attempt_at(number).number > (old self).attempt_at(number).number
  } else {
    identical(self, old self)
  }

  claim @best_in(number) == (old self).best_in(number)
    and @unhinted_best_in(number) == (old self).unhinted_best_in(number)
  claim every other: PuzzleNumber {
    if other != number { @agrees_with(old self, other) }
  }

  ending = @attempt_at(puzzle.number)
  if not @note(puzzle, shown, ending, puzzle.after([])) { return false }
  @attempts[puzzle.number] = ending.next()
  true
}

// A finished game takes the place of the one that's kept, unless that finishes in fewer folds.
fn better_of(number: PuzzleNumber, kept: List<Move>?, finished: [Move]) -> List<Move> {
  if kept is some(moves)
      and count_folds(moves) < count_folds(finished)
      and finishes(number, moves) {
    moves
  } else {
    finished
  }
}

spec fn Logbook.agrees_with(self, other: Logbook, number: PuzzleNumber) -> Bool {
  @moves_in(number) == other.moves_in(number)
    and @best_in(number) == other.best_in(number)
    and @unhinted_best_in(number) == other.unhinted_best_in(number)
    and @attempt_at(number) == other.attempt_at(number)
}
