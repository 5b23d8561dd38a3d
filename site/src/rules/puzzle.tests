import crc
import ./calendar { EveningNumber, Week, banquet_in, day_of }
import ./service { Move }
import ./ticket { Cook }

test "every evening of the year can be made, and the chef's route gets through it" {
  set_time_limit(5m)
  number = each(1..=364)
  puzzle = Puzzle(number)
  expect puzzle.tickets.size == day_of(number).tickets
  expect puzzle.after(puzzle.route).is_over()
  expect puzzle.after(puzzle.route).moves == puzzle.route
  expect Cook.all.all(cook => puzzle.tickets.any(ticket => ticket.job.cook == cook))
  expect puzzle.tickets.all(ticket => ticket.job.is_hot == (ticket.layers >= 2))
}

fn menu(number: PuzzleNumber) -> List<Text> {
  Puzzle(number).tickets
    .map(ticket => "{ticket.job.name} {ticket.width}x{ticket.height}/{ticket.layers}")
}

// Saved games and shared links hold only an evening's number, so its tickets mustn't change.
test "an evening's number always gives the same tickets" {
  expect menu(1) == ["coulis 2x2/1", "tin 2x2/2", "glass 3x2/1", "sugar 3x2/2"]
  expect menu(7)[5..] == ["sugar 2x2/2", "board 3x2/1", "pot 2x1/2", "coulis 3x2/1"]
}

// All that a saved game, a star or a link relies on: the towel, each ticket with the way that its
// mess spreads, and the chef's moves.
fn spelled(puzzle: Puzzle) -> Text {
  tickets = puzzle.tickets.map(ticket => {
    job = ticket.job
    mess = "{if job.mess.is_wet { "wet" } else { "dry" }} {job.mess.name} soaks {job.soak}"
    "{job.cook.name} {job.name} {ticket.width}x{ticket.height}/{ticket.layers}, {mess}"
  })

  towel = "{puzzle.cloth.columns}x{puzzle.cloth.rows}, par {puzzle.par()}"
  "{towel}\n{tickets.join("\n")}\n{puzzle.route.map(spelled_move).join(", ")}"
}

fn spelled_move(move: Move) -> Text {
  match move {
    :fold(fold) => "{fold.edge.name} {fold.line}"
    :unfold => "unfold"
    :turn_over => "turn"
    :hand_over(patch) => "{patch.width()}x{patch.height()} at {patch.left} {patch.top}"
    :serve(ticket, patch) => "{spelled_move(:hand_over(patch))} for {ticket + 1}"
  }
}

fn fingerprint(number: PuzzleNumber) -> Text { crc.crc32(0, spelled(Puzzle(number))).hex(8) }

test "the first evening, spelled out as a fingerprint sees it" {
  expect spelled(Puzzle(1)) == """
    4x4, par 2
    wen coulis 2x2/1, wet blueberry soaks 0
    bashir tin 2x2/2, wet gravy soaks 0
    odile glass 3x2/1, wet wine soaks 2
    wen sugar 3x2/2, wet caramel soaks 0
    2x2 at 0 0, turn, left -2, 2x2 at -2 0, unfold, 3x2 at -4 0, bottom 2, 3x2 at -4 0
    """
}

// It has a line for each week, from Monday to Sunday.
const fingerprints: [u8] = embed "fingerprints.txt"

// If this fails, a change has rewritten evenings that people have played, which spoils their saves
// and stars. Mend the change, and leave the fingerprints alone.
test "no evening of the year ever changes" {
  set_time_limit(5m)
  pinned = fingerprints.words().list()
  expect pinned.size == 364
  changed = List
    .filled_by(364, i => EveningNumber(i + 1))
    .filter(number => fingerprint(number).bytes != pinned[number - 1])
  expect changed == []
}

// It has one for each week's banquet, in order.
const banquet_fingerprints: [u8] = embed "banquet_fingerprints.txt"

test "no banquet of the year ever changes" {
  set_time_limit(2m)
  pinned = banquet_fingerprints.words().list()
  expect pinned.size == 52
  for week in 1..=52 {
    expect fingerprint(banquet_in(week)).bytes == pinned[week - 1]
  }
}
