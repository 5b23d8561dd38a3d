// An evening or a banquet: its towel, its tickets, and the chef's way through them.
import ./banquet
import ./calendar { PuzzleNumber, day_of, is_banquet, week_of }
import ./evening
import ./lay { Cloth }
import ./rehearsal { Rehearsal }
import ./service { Move, Service, count_folds, replay }
import ./ticket { Ticket }

pub type Puzzle {
  pub readonly number: PuzzleNumber,
  pub readonly cloth: Cloth,
  pub readonly tickets: List<Ticket>,
  pub readonly route: List<Move>,
}
  claim @cloth == day_of(@number).cloth() and @tickets.size == day_of(@number).tickets
  // The chef's route satisfies every ticket, under the same rules that the player has.
  claim replay(day_of(@number).rules(), @cloth, @tickets, @route).served == @tickets.size

// The number of folds that the chef needed.
pub fn Puzzle.par(self) -> Size { count_folds(@route) }

// The game that these moves make, as far as the rules let them be played.
pub fn Puzzle.after(self, moves: [Move]) -> Service {
  replay(day_of(@number).rules(), @cloth, @tickets, moves)
}

// The same number always gives the same puzzle.
pub fn Puzzle.new(number: PuzzleNumber) -> Puzzle {
  claim result.number == number

  day = day_of(number)
  cloth = day.cloth()
  found = if is_banquet(number) {
    banquet.rehearsal_for(week_of(number))
  } else {
    evening.rehearsal_for(day, number)
  }

  Rehearsal { tickets, route, .. } = found else panic("the chef couldn't get through this puzzle")
  if replay(day.rules(), cloth, tickets, route).served != tickets.size {
    panic("the chef's route was refused")
  }

  Puzzle { number, cloth, tickets, route }
}
