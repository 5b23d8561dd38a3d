// What the browser keeps between visits. It holds only moves, which are replayed under the rules.
import json { Json }
import ./calendar { EveningNumber }
import ./evening { Evening }
import ./service { Move, Service, count_folds, replay }

// Both maps go by the evening's number. `best` has the finished game that took the fewest folds.
pub type Logbook {
  pub readonly latest: EveningNumber,
  in_progress: Map<Int, List<Move>>,
  best: Map<Int, List<Move>>,
}
  // A finished towel is only ever replaced by one that took no more folds.
  claim every method {
    every number: EveningNumber {
      if (old @best).get(number) is some(kept) and finishes(number, kept) {
        @best.get(number) is some(now) and count_folds(now) <= count_folds(kept)
      }
    }
  }

pub Logbook is Json

// A save can be damaged or written by hand, so a best counts only if its moves serve every cook.
fn finishes(number: EveningNumber, moves: [Move]) -> Bool {
  evening = Evening(number)
  replay(evening.cloth, evening.tickets, moves).is_over()
}

pub fn Logbook.new() -> Logbook {
  claim every number: EveningNumber {
    result.moves_in(number).is_empty() and result.best_in(number) is none
  }

  Logbook { latest: 1, in_progress: Map(), best: Map() }
}

pub fn Logbook.moves_in(self, number: EveningNumber) -> List<Move> {
  @in_progress.get(number) else []
}

pub fn Logbook.best_in(self, number: EveningNumber) -> List<Move>? { @best.get(number) }

// The evening's saved game, as far as the rules let it be played.
pub fn Logbook.game_in(self, evening: Evening) -> Service {
  replay(evening.cloth, evening.tickets, @moves_in(evening.number))
}

// Whether the saved game has a move that this one lacks, as it does once another tab has played on.
pub fn Logbook.is_ahead_of(self, evening: Evening, shown: Service) -> Bool {
  not shown.moves.starts_with(@game_in(evening).moves)
}

// Saves `next`, which the player made from the game that they were `shown`, and returns whether it
// did.
pub fn Logbook.note(edit self, evening: Evening, shown: Service, next: Service) -> Bool {
  require next.tickets == evening.tickets and next.towel.cloth == evening.cloth

  spec number = evening.number

  // Nobody saves over a move that they haven't been shown, and nothing else stops a save.
  spec saved = replay(evening.cloth, evening.tickets, (old self).moves_in(number))
  claim result == saved.moves.is_prefix_of(shown.moves)
  claim if result {
    @latest == number and @moves_in(number) == next.moves
  } else {
    identical(self, old self)
  }

  // A finished game becomes the best unless the best finishes the evening in fewer folds. An
  // unfinished one never does.
  spec is_finished = next.served == next.tickets.size
  spec is_outdone = (old self).best_in(number) is some(kept)
    and finishes(number, kept)
    and count_folds(kept) < count_folds(next.moves)
  claim if result and is_finished and not is_outdone {
    @best_in(number) == next.moves
  } else {
    @best_in(number) == (old self).best_in(number)
  }

  // Every other evening keeps both its game in progress and its best.
  claim every other: EveningNumber {
    if other != number {
      @moves_in(other) == (old self).moves_in(other)
        and @best_in(other) == (old self).best_in(other)
    }
  }

  if @is_ahead_of(evening, shown) { return false }
  @latest = evening.number
  @in_progress[evening.number] = next.moves
  if not next.is_over() { return true }
  is_beaten = @best_in(evening.number) is some(kept)
    and count_folds(kept) < count_folds(next.moves)
    and finishes(evening.number, kept)
  if not is_beaten { @best[evening.number] = next.moves }
  true
}
