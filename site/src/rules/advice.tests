import random { Rng }
import ./calendar { PuzzleNumber, banquet_in }
import ./grid { Area, Fold, Spot }
import ./patches
import ./puzzle { Puzzle }
import ./service { Move, Service, count_folds }

test "a way through is found from the start of every ticket on the chef's route" {
  set_time_limit(2m)
  number = each(1..=14)
  puzzle = Puzzle(number)
  shapes = shapes_for(puzzle)
  whole = puzzle.after(puzzle.route)
  for count in fallbacks(whole)[1..] {
    // Turning the towel twice takes the player off the chef's route, so there has to be a search.
    moves = puzzle.route[..count] + [:turn_over, :turn_over]
    expect finish(puzzle, puzzle.after(moves), shapes) is not none
  }
}

test "a way through a banquet is found from the start of every ticket, with the towel turned over" {
  set_time_limit(2m)
  banquet = Puzzle(banquet_in(each(1..=52)))
  for count in fallbacks(banquet.after(banquet.route))[1..] {
    // With no shapes to search, it has to pick up the chef's route, and so keeps the star in reach.
    strayed = banquet.after(banquet.route[..count] + [:turn_over])
    expect finish(banquet, strayed, []).map(route => count_folds(route)) == banquet.par()
  }
}

test "a banquet that's begun in another way than the chef's is searched, with a choice of cooks" {
  set_time_limit(2m)
  banquet = Puzzle(banquet_in(each(2, 3, 4)))
  var service = banquet.after([])
  chefs_first = banquet.after(banquet.route).queue.order[0]
  number = Size(if chefs_first == 0 { 2 } else { 0 })
  patch = patches.likeliest(service.towel, banquet.tickets[number]) else panic("the towel is flat")
  expect service.play(:serve(number, patch))
  route = finish(banquet, service, shapes_for(banquet)) else panic("no way was found")
  order = banquet.after(route).queue.order
  expect order.size == 12 and order[0] == number and order != order.sorted()
}

test "no way is offered from a dead end, and the places to go back to are the tickets' starts" {
  puzzle = Puzzle(1)
  corner = Area.at(Spot { x: 0, y: 0 }, 2, 2)
  moves: List<Move> = [
    :hand_over(corner),
    :fold(Fold { edge: :right, line: 2 }),
    :hand_over(corner),
    :unfold,
    :fold(Fold { edge: :top, line: 2 }),
    :unfold,
    :turn_over,
    :fold(Fold { edge: :top, line: 2 }),
  ]
  service = puzzle.after(moves)

  // The last two tickets need six faces each.
  expect service.towel.clean_faces() == 8
  expect finish(puzzle, service, shapes_for(puzzle)) is none
  expect fallbacks(service) == [8, 3, 1, 0]
}

// Follows the chef for some moves, and then folds at random and serves whenever it can.
fn stray_game(puzzle: Puzzle, edit rng: Rng) -> Service {
  followed = puzzle.route[..rng.below(puzzle.route.size)]
  var service = puzzle.after(followed)
  for _ in 0..30 {
    number = service.queue.choices().last() else break
    patch = patches.likeliest(service.towel, puzzle.tickets[number])
    if patch is some(area) and service.play(service.offer(number, area)) { continue }
    folds = service.towel.lay.bounds().folds().map(fold => Move.fold(fold))
    _ = service.play(match rng.below(10) {
      0 => :turn_over
      1..=3 => :unfold
      else => rng.choice(folds) else :unfold
    })
  }

  service
}

test "whoever is one hand-over from closing time is told to make it" {
  set_time_limit(3m)
  puzzle = Puzzle(PuzzleNumber(each(List.filled_by(28, i => i + 1) + [366, 370, 374])))
  shapes = shapes_for(puzzle)
  var rng = random.new(puzzle.number), tried = 0

  // In some puzzles, few random games are won.
  for _ in 0..2000 {
    if tried == 5 { break }
    won = stray_game(puzzle, edit rng)
    if not won.is_over() { continue }
    ready = won.rewound(won.moves.size - 1)
    if puzzle.route.starts_with(ready.moves) { continue }
    expect plan_from(puzzle, ready, shapes)?.next_move(puzzle, ready)
      is some(:hand_over(_) | :serve(_, _))
    tried += 1
  }

  expect tried == 5
}
