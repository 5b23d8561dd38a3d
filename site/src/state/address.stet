// The page's address, which names the evening or banquet to play.
import router
import ../rules/calendar { EveningNumber, PuzzleNumber, Week, banquet_in }
import ../words
import ./saving

// The evening that the address asks for if it's a real one, or else the banquet.
pub live asked_for: PuzzleNumber? = if EveningNumber.of(query_number("evening")) is some(number) {
  some(number)
} else {
  Week.of(query_number("banquet")).map(banquet_in)
}

fn query_number(name: Str) -> Int { router.query(name)?.to_int() else 0 }

pub fn puzzle_to_open() -> PuzzleNumber { @asked_for else saving.logbook.last_played() }

// The address always names the puzzle, so that it can be shared, and so that Back returns to it.
task name_puzzle {
  restart on @asked_for

  if @asked_for is none { router.replace(words.address_of(puzzle_to_open())) }
}
