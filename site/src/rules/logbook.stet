// What the browser keeps between visits. It holds only moves, which are replayed under the rules.
import json { Json }
import ./calendar { EveningNumber }
import ./service { Move, count_folds }

// Both maps go by the evening's number. `best` has the finished game that took the fewest folds.
pub type Logbook {
  pub readonly latest: EveningNumber,
  in_progress: Map<Int, List<Move>>,
  best: Map<Int, List<Move>>,
}

pub Logbook is Json

pub fn Logbook.new() -> Logbook { Logbook { latest: 1, in_progress: Map(), best: Map() } }

pub fn Logbook.moves_in(self, number: EveningNumber) -> List<Move> {
  @in_progress.get(number) else []
}

pub fn Logbook.best_in(self, number: EveningNumber) -> List<Move>? { @best.get(number) }

pub fn Logbook.note(edit self, number: EveningNumber, moves: [Move], is_finished: Bool) {
  claim @moves_in(number) == moves

  // A finished towel is only ever replaced by one that took no more folds.
  claim every evening, kept in old @best {
    @best.get(evening) is some(now) and count_folds(now) <= count_folds(kept)
  }

  @latest = number
  @in_progress[number] = moves
  is_beaten = @best.get(number) is some(kept) and count_folds(kept) < count_folds(moves)
  if is_finished and not is_beaten { @best[number] = moves }
}
