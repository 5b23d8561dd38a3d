// What the browser keeps between visits. It holds games as moves, which are replayed under the
// rules.
import json { Json }
import ./attempt { Attempt }
import ./calendar {
  EveningNumber, PuzzleNumber, Week, banquet_in, day_of, is_banquet, puzzles_in_year, week_of,
}
import ./evening { Evening }
import ./service { Move, Service, count_folds }

// The maps go by the puzzle's number, and a best is the finished game that took the fewest folds.
// Banquets have their own fields, so that a tab that's still running an earlier release can read
// the rest. `best` and `best_banquets` have only unhinted games, since those decide the stars, in
// an earlier release too.
pub type Logbook {
  latest: EveningNumber,
  in_progress: Map<Int, List<Move>>,
  best: Map<Int, List<Move>>,
  // It's none if an evening has been played since.
  latest_banquet: Week? = none,
  banquets_in_progress: Map<Int, List<Move>> = Map(),
  best_banquets: Map<Int, List<Move>> = Map(),
  attempts: Map<Int, Attempt> = Map(),
  // A puzzle is here only while a hinted game is its best.
  best_with_hints: Map<Int, List<Move>> = Map(),
}
  // A finished towel is only ever replaced by one that took no more folds.
  claim every method {
    every number: PuzzleNumber {
      if (old self).best_in(number) is some(kept) and finishes(number, kept) {
        @best_in(number) is some(now) and count_folds(now) <= count_folds(kept)
      }
    }
  }

pub Logbook is Json

// A save can be damaged or written by hand, so a best counts only if its moves serve every cook.
fn finishes(number: PuzzleNumber, moves: [Move]) -> Bool {
  spec played = Evening(number).after(moves).moves
  claim result
    == (played.count(move => move is :hand_over(_) | :serve(_, _)) == day_of(number).tickets)

  evening = Evening(number)
  evening.after(moves).is_over()
}

pub fn Logbook.new() -> Logbook {
  claim every number: PuzzleNumber {
    result.moves_in(number).is_empty() and result.best_in(number) is none
  }

  claim every number: PuzzleNumber { not result.attempt_at(number).is_hinted() }

  Logbook { latest: 1, in_progress: Map(), best: Map() }
}

type Shelf = games | unhinted_bests

// The map that has this puzzle's game, or its unhinted best. Nothing else picks between the
// evenings' maps and the banquets'. Like `set_bests`, it isn't a method, since it's for its callers
// to see that no best gets worse.
fn map_for(logbook: Logbook, shelf: Shelf, number: PuzzleNumber) -> edit Map<Int, List<Move>> {
  match (shelf, is_banquet(number)) {
    (:games, false) => logbook.in_progress
    (:games, true) => logbook.banquets_in_progress
    (:unhinted_bests, false) => logbook.best
    (:unhinted_bests, true) => logbook.best_banquets
  }
}

pub fn Logbook.last_played(self) -> PuzzleNumber {
  if @latest_banquet is some(week) { banquet_in(week) } else { @latest }
}

// A banquet leaves `latest` as it was, for an earlier release to open on.
fn Logbook.set_last_played(edit self, number: PuzzleNumber) {
  if is_banquet(number) {
    @latest_banquet = week_of(number)
  } else {
    @latest = number
    @latest_banquet = none
  }
}

// A hint by itself is saved too, but isn't play.
pub fn Logbook.has_been_played(self) -> Bool { @entry_for(@last_played()) is not none }

// It's none if the puzzle has never been played.
fn Logbook.entry_for(self, number: PuzzleNumber) -> List<Move>? {
  map_for(self, :games, number).get(number)
}

pub fn Logbook.moves_in(self, number: PuzzleNumber) -> List<Move> { @entry_for(number) else [] }

pub fn Logbook.best_in(self, number: PuzzleNumber) -> List<Move>? {
  if @best_with_hints.get(number) is some(moves) { moves } else { @unhinted_best_in(number) }
}

pub fn Logbook.unhinted_best_in(self, number: PuzzleNumber) -> List<Move>? {
  map_for(self, :unhinted_bests, number).get(number)
}

pub fn Logbook.has_star(self, evening: Evening) -> Bool {
  claim if result {
    @unhinted_best_in(evening.number) is some(moves)
      and count_folds(moves) <= count_folds(evening.route)
      and evening.after(moves).served == evening.tickets.size
  }

  @unhinted_best_in(evening.number) is some(moves)
    and count_folds(moves) <= evening.par()
    and evening.after(moves).is_over()
}

// It isn't a method, since it's for its callers to see that no best gets worse.
fn set_bests(
  edit logbook: Logbook,
  number: PuzzleNumber,
  best: List<Move>?,
  unhinted: List<Move>?,
) {
  if unhinted is some(moves) { map_for(edit logbook, :unhinted_bests, number)[number] = moves }
  if best is some(moves) and best != unhinted {
    logbook.best_with_hints[number] = moves
  } else {
    _ = logbook.best_with_hints.swap_remove(number)
  }
}

// The attempt that the saved game belongs to.
pub fn Logbook.attempt_at(self, number: PuzzleNumber) -> Attempt {
  @attempts.get(number) else Attempt {}
}

// The attempt of a tab that shows these moves, and was last `known` to be in that one. After
// another tab has started over, moves that are still on show belong to the earlier attempt.
pub fn Logbook.attempt_shown(self, number: PuzzleNumber, moves: [Move], known: Attempt) -> Attempt {
  // A hint that's saved counts in every tab. One that a tab knows of lapses only once a later
  // attempt has been begun, and the tab shows just that attempt's moves.
  claim if @attempt_at(number).is_hinted() { result.is_hinted() }
  claim if known.is_hinted() and not result.is_hinted() {
    @attempt_at(number).number > known.number and moves == @moves_in(number)
  }

  // A tab that's in the saved attempt isn't charged with any other's hints.
  claim if known == @attempt_at(number) { result == known }

  saved = @attempt_at(number)
  if saved.number > known.number and moves == @moves_in(number) { return saved }
  if saved.has_hint_since(known.number) { known.hinted() } else { known }
}

// Whether there's no trace of the moves that a tab shows, or of its attempt's hint, as when the
// save has been erased. Another tab's Undo or fresh start does leave one.
pub fn Logbook.has_lost(self, number: PuzzleNumber, moves: [Move], known: Attempt) -> Bool {
  (not moves.is_empty() and @entry_for(number) is none)
    or (known.is_hinted() and not @attempt_at(number).has_hint_since(known.number))
}

// The evening's saved game, as far as the rules let it be played.
pub fn Logbook.game_in(self, evening: Evening) -> Service {
  evening.after(@moves_in(evening.number))
}

// Whether the saved game has a move that this one lacks, as it does once another tab has played on.
pub fn Logbook.is_ahead_of(self, evening: Evening, shown: Service) -> Bool {
  not shown.moves.starts_with(@game_in(evening).moves)
}

// The puzzles in which a tab would lose moves that only it has, if `next` took the place of its
// logbook. The tab shows a game of this evening, and its other games were last saved as in `base`.
pub fn Logbook.outplayed(
  self,
  base: Logbook,
  next: Logbook,
  evening: Evening,
  shown: Service,
) -> List<PuzzleNumber> {
  List.filled_by(puzzles_in_year, index => PuzzleNumber(index + 1)).filter(number => {
    if number == evening.number { return next.has_parted_from(evening, shown) }
    held = @moves_in(number)
    not base.moves_in(number).starts_with(held) and not next.moves_in(number).starts_with(held)
  })
}

// Whether each has a move that the other lacks, so that taking up the saved game would drop some.
fn Logbook.has_parted_from(self, evening: Evening, shown: Service) -> Bool {
  @is_ahead_of(evening, shown) and not @game_in(evening).moves.starts_with(shown.moves)
}

// Saves `next`, which the player made from the game that they were `shown` in the attempt that's
// `known` to their tab, and returns whether it did.
pub fn Logbook.note(
  edit self,
  evening: Evening,
  shown: Service,
  known: Attempt,
  next: Service,
) -> Bool {
  require next.queue.tickets == evening.tickets and next.towel.cloth == evening.cloth
  require next.queue.rules == day_of(evening.number).rules()

  spec number = evening.number

  // Nobody saves over a move that they haven't been shown, and nothing else stops a save.
  spec saved = evening.after((old self).moves_in(number))
  claim result == saved.moves.is_prefix_of(shown.moves)
  claim if result {
    @last_played() == number and @moves_in(number) == next.moves
  } else {
    identical(self, old self)
  }

  // A finished game becomes the best unless the best finishes the evening in fewer folds. An
  // unfinished one never does.
  spec is_finished = next.served == next.queue.tickets.size
  spec is_outdone = (old self).best_in(number) is some(kept)
    and finishes(number, kept)
    and count_folds(kept) < count_folds(next.moves)
  claim if result and is_finished and not is_outdone {
    @best_in(number) == next.moves
  } else {
    @best_in(number) == (old self).best_in(number)
  }

  // No move begins an attempt, and what's saved is hinted just when the tab's attempt is.
  spec is_hinted = (old self).attempt_shown(number, shown.moves, known).is_hinted()
  claim @attempt_at(number).number == (old self).attempt_at(number).number
  claim if result { @attempt_at(number).is_hinted() == is_hinted }

  // Finishing an unhinted attempt in no more folds than the chef earns a star. Nothing else does,
  // and nothing costs one.
  spec earns_star =
    is_finished and not is_hinted and count_folds(next.moves) <= count_folds(evening.route)
  claim if result and Evening(number) returns made and identical(made, evening) {
    if (old self).has_star(evening) returns had_star and @has_star(evening) returns has_star {
      has_star == (had_star or earns_star)
    }
  }

  claim if is_hinted {
    @unhinted_best_in(number) == (old self).unhinted_best_in(number)
  }

  // Every other evening keeps its game in progress, its bests and its attempt.
  claim every other: PuzzleNumber {
    if other != number { @agrees_with(old self, other) }
  }

  if @is_ahead_of(evening, shown) { return false }
  if @attempt_shown(evening.number, shown.moves, known).is_hinted() {
    @attempts[evening.number] = @attempt_at(evening.number).hinted()
  }

  @set_last_played(evening.number)
  map_for(edit self, :games, evening.number)[evening.number] = next.moves
  if next.is_over() {
    prove if evening.after(next.moves) returns replayed { replayed.is_over() }
    best = better_of(evening.number, @best_in(evening.number), next.moves)
    var unhinted = @unhinted_best_in(evening.number)
    if not @attempt_at(evening.number).is_hinted() {
      unhinted = better_of(evening.number, unhinted, next.moves)
    }

    set_bests(edit self, evening.number, best, unhinted)
  }

  true
}

// Saves that a hint is given for the game that's `shown`, unless another tab has played on.
pub fn Logbook.note_hint(edit self, evening: Evening, shown: Service) -> Bool {
  spec number = evening.number
  claim result == (old self).game_in(evening).moves.is_prefix_of(shown.moves)
  claim if result { @attempt_at(number).is_hinted() } else { identical(self, old self) }
  claim @attempt_at(number).number == (old self).attempt_at(number).number

  // A hint isn't a move, so it changes no game, best or star, nor which was played last.
  claim identical(self, Logbook { ..old self, attempts: @attempts })
  claim every other: PuzzleNumber {
    if other != number { @agrees_with(old self, other) }
  }

  if @is_ahead_of(evening, shown) { return false }
  @attempts[evening.number] = @attempt_at(evening.number).hinted()
  true
}

// Begins the next attempt with a fresh towel, unless another tab has played on.
pub fn Logbook.start_over(edit self, evening: Evening, shown: Service) -> Bool {
  spec number = evening.number
  claim result == (old self).game_in(evening).moves.is_prefix_of(shown.moves)
  claim if result {
    @moves_in(number).is_empty()
      and not @attempt_at(number).is_hinted()
      and @attempt_at(number).number > (old self).attempt_at(number).number
  } else {
    identical(self, old self)
  }

  claim @best_in(number) == (old self).best_in(number)
    and @unhinted_best_in(number) == (old self).unhinted_best_in(number)
  claim every other: PuzzleNumber {
    if other != number { @agrees_with(old self, other) }
  }

  ending = @attempt_at(evening.number)
  if not @note(evening, shown, ending, evening.after([])) { return false }
  @attempts[evening.number] = ending.next()
  true
}

// A finished game takes the place of the one that's kept, unless that finishes in fewer folds.
fn better_of(number: PuzzleNumber, kept: List<Move>?, finished: [Move]) -> List<Move> {
  if kept is some(moves)
      and count_folds(moves) < count_folds(finished)
      and finishes(number, moves) {
    moves
  } else {
    finished
  }
}

// Joins a logbook that couldn't be saved to what other tabs have saved meanwhile. The save was
// `seen` when this one parted from it, and is now `newest`.
pub fn Logbook.joined(self, seen: Logbook, newest: Logbook) -> Logbook {
  // A saved game wins if it has a move that this tab has never had. Otherwise a game that this tab
  // has changed is kept, and one that it hasn't follows the save, unless that has been erased.
  claim every number: PuzzleNumber {
    (ours, theirs) = (@moves_in(number), newest.moves_in(number))
    if Evening(number) returns evening and evening.after(theirs) returns saved {
      is_known = saved.moves.is_prefix_of(ours) or saved.moves.is_prefix_of(seen.moves_in(number))
      is_ours = ours != seen.moves_in(number) or newest.entry_for(number) is none
      result.moves_in(number) == if is_known and is_ours { ours } else { theirs }
    }
  }

  // Neither tab loses a best that it has earned, except to one that's as good.
  claim every number: PuzzleNumber {
    if @best_in(number) is some(ours) and finishes(number, ours) {
      result.does_as_well(number, ours)
    }
  }

  claim every number: PuzzleNumber {
    if newest.best_in(number) is some(theirs) and seen.best_in(number) != theirs {
      if finishes(number, theirs) { result.does_as_well(number, theirs) }
    }
  }

  // Nor is either given one that nobody earned.
  claim every number: PuzzleNumber {
    result.best_in(number) == @best_in(number) or result.best_in(number) == newest.best_in(number)
  }

  // The same goes for stars.
  claim every number: PuzzleNumber {
    (ours, theirs) = (@unhinted_best_in(number), newest.unhinted_best_in(number))
    kept = result.unhinted_best_in(number)
    (kept == ours or kept == theirs)
      and is_no_worse(number, kept, ours)
      and (theirs == seen.unhinted_best_in(number) or is_no_worse(number, kept, theirs))
  }

  // A hint that either tab knows of lapses only if the other has begun a later attempt, and it's
  // that attempt's game that's kept.
  claim every number: PuzzleNumber {
    result.keeps_hint(self, newest, number) and result.keeps_hint(newest, self, number)
  }

  // An attempt that neither tab has had a hint in stays unhinted.
  claim every number: PuzzleNumber {
    (ours, theirs) = (@attempt_at(number), newest.attempt_at(number))
    if result.attempt_at(number).is_hinted() {
      max(ours.last_hinted, theirs.last_hinted) >= min(ours.number, theirs.number)
    }
  }

  var joined = copy self

  // What another tab has played since is later than anything here.
  if newest.last_played() != seen.last_played() and newest.has_been_played() {
    joined.latest = newest.latest
    joined.latest_banquet = newest.latest_banquet
  }

  for day in 1..=puzzles_in_year {
    invariant every n: PuzzleNumber {
      is_taken = n < day and @yields_game(seen, newest, n)
      joined.moves_in(n) == if is_taken { newest.moves_in(n) } else { @moves_in(n) }
    }

    invariant every n: PuzzleNumber {
      best = joined_best(n, @best_in(n), seen.best_in(n), newest.best_in(n))
      joined.best_in(n) == if n < day { best } else { @best_in(n) }
    }

    invariant every n: PuzzleNumber {
      if n < day and newest.best_in(n) is some(theirs) and seen.best_in(n) != theirs {
        if finishes(n, theirs) { joined.does_as_well(n, theirs) }
      }
    }

    invariant every n: PuzzleNumber {
      ours = @unhinted_best_in(n)
      best = joined_best(n, ours, seen.unhinted_best_in(n), newest.unhinted_best_in(n))
      joined.unhinted_best_in(n) == if n < day { best } else { ours }
    }

    invariant every n: PuzzleNumber {
      attempt = @joined_attempt(newest, n, joined.moves_in(n))
      joined.attempt_at(n) == if n < day { attempt } else { @attempt_at(n) }
    }

    number = PuzzleNumber(day)
    if @yields_game(seen, newest, number) {
      map_for(edit joined, :games, number)[number] = newest.moves_in(number)
    }

    best = joined_best(number, @best_in(number), seen.best_in(number), newest.best_in(number))
    unhinted = joined_best(
      number,
      @unhinted_best_in(number),
      seen.unhinted_best_in(number),
      newest.unhinted_best_in(number),
    )
    set_bests(edit joined, number, best, unhinted)
    attempt = @joined_attempt(newest, number, joined.moves_in(number))
    if attempt != @attempt_at(number) { joined.attempts[number] = attempt }
  }

  joined
}

// The later of the two attempts. If the `moves` that were kept aren't its own, they bring their
// hints with them.
fn Logbook.joined_attempt(self, newest: Logbook, number: PuzzleNumber, moves: [Move]) -> Attempt {
  (ours, theirs) = (@attempt_at(number), newest.attempt_at(number))
  later = Attempt {
    number: max(ours.number, theirs.number),
    last_hinted: max(ours.last_hinted, theirs.last_hinted),
  }

  its_moves = if ours.number > theirs.number { @moves_in(number) } else { newest.moves_in(number) }
  if moves != its_moves and later.has_hint_since(min(ours.number, theirs.number)) {
    later.hinted()
  } else {
    later
  }
}

// Whether the evening's best finishes it in no more folds than these moves take.
spec fn Logbook.does_as_well(self, number: PuzzleNumber, moves: [Move]) -> Bool {
  @best_in(number) is some(kept)
    and finishes(number, kept)
    and count_folds(kept) <= count_folds(moves)
}

// Whether the best that's `kept` finishes in no more folds than the `other`, if that finishes at
// all.
spec fn is_no_worse(number: PuzzleNumber, kept: List<Move>?, other: List<Move>?) -> Bool {
  if other is some(moves) and finishes(number, moves) {
    kept is some(best) and finishes(number, best) and count_folds(best) <= count_folds(moves)
  } else {
    true
  }
}

spec fn Logbook.keeps_hint(self, from: Logbook, other: Logbook, number: PuzzleNumber) -> Bool {
  is_over = other.attempt_at(number).number > from.attempt_at(number).number
    and @moves_in(number) == other.moves_in(number)
  not from.attempt_at(number).is_hinted() or @attempt_at(number).is_hinted() or is_over
}

spec fn Logbook.agrees_with(self, other: Logbook, number: PuzzleNumber) -> Bool {
  @moves_in(number) == other.moves_in(number)
    and @best_in(number) == other.best_in(number)
    and @unhinted_best_in(number) == other.unhinted_best_in(number)
    and @attempt_at(number) == other.attempt_at(number)
}

// Making an evening takes a moment, so these two replay one only where the tabs disagree.
fn Logbook.yields_game(self, seen: Logbook, newest: Logbook, number: PuzzleNumber) -> Bool {
  (ours, before) = (@moves_in(number), seen.moves_in(number))
  theirs = newest.entry_for(number) else return false
  if theirs == before { return false }
  if ours == before { return true }
  played = newest.game_in(Evening(number)).moves
  not ours.starts_with(played) and not before.starts_with(played)
}

fn joined_best(
  number: PuzzleNumber,
  ours: List<Move>?,
  seen: List<Move>?,
  newest: List<Move>?,
) -> List<Move>? {
  if ours is none { return newest }
  theirs = newest else return ours
  if newest == seen or not finishes(number, theirs) { return ours }
  better_of(number, ours, theirs)
}
