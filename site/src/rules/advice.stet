// Looks for a way to finish the puzzle from wherever the player has got to.
import ./calendar { PuzzleNumber }
import ./patches
import ./puzzle { Puzzle }
import ./queue { Queue }
import ./service { Move, Service }
import ./shape { Shape, shapes_of }
import ./sketch { Sketch, Way }

// A search that passes over the shapes this many times gives up, so that the page doesn't hang.
const most_passes = 150

// Only this many of the least wasteful ways to make each hand-over are followed up.
const most_branches = 6

// The shapes that a search tries. Even on a day when the chef makes do with one fold at a time, the
// player may have left a way that takes more.
pub fn shapes_for(puzzle: Puzzle) -> List<Shape> { shapes_of(puzzle.cloth, 3) }

// A way through that has been found. Later hints keep to it, so they don't contradict each other.
// The first `played` moves of the route are the player's own.
pub type Plan { puzzle: PuzzleNumber, route: List<Move>, played: Size }

pub fn plan_from(puzzle: Puzzle, service: Service, shapes: [Shape]) -> Plan? {
  route = try finish(puzzle, service, shapes)
  Plan { puzzle: puzzle.number, route, played: service.moves.size }
}

// It's none if the player has left the plan's route, or gone back to before it was made.
pub fn Plan.next_move(self, puzzle: Puzzle, service: Service) -> Move? {
  if @puzzle != puzzle.number or not @route.starts_with(service.moves) { return none }
  if service.moves.size < @played { return none }
  @route.get(service.moves.size)
}

// At a banquet, the ticket that the plan serves next.
pub fn Plan.next_ticket(self, service: Service) -> Size? {
  for move in @route[service.moves.size..] {
    if move is :serve(ticket, _) { return ticket }
  }

  none
}

// A plan is made for one game, and asked about another after any moves, Undos or new attempts.
pub proof fn a_kept_plan_gives_only_the_chefs_advice(
  puzzle: Puzzle,
  asked: Service,
  later: Service,
  shapes: [Shape],
) {
  spec advised = plan_from(puzzle, asked, shapes)?.next_move(puzzle, later)

  // It never gives back one of the player's own moves.
  claim if advised is not none { later.moves.starts_with(asked.moves) }

  // It never leads anyone off the chef's route.
  claim if advised is not none and puzzle.route.starts_with(later.moves) {
    advised == puzzle.route.get(later.moves.size)
  }

  // Someone who follows it is given each of its moves in turn.
  claim if finish(puzzle, asked, shapes) is some(route)
      and later.moves.starts_with(asked.moves)
      and route.starts_with(later.moves) {
    advised == route.get(later.moves.size)
  }
}

// A whole game's moves that begin with the player's. It's none if the search finds no way,
// though there may still be one.
fn finish(puzzle: Puzzle, service: Service, shapes: [Shape]) -> List<Move>? {
  claim if result is some(route) {
    route.starts_with(service.moves) and puzzle.after(route).is_over()
  }

  // Someone who has kept to the chef's route is always shown the rest of it.
  claim if puzzle.route.starts_with(service.moves) { result == puzzle.route }

  route = if puzzle.route.starts_with(service.moves) {
    puzzle.route
  } else {
    try search(puzzle, service, shapes)
  }

  // The search only works on a sketch, so the real towel has the last word.
  is_sound = route.starts_with(service.moves) and puzzle.after(route).is_over()
  if is_sound { route } else { none }
}

// A banquet leaves little to spare, so the search can miss the chef's own way. This tries the rest
// of that, for a player who has hardly strayed from it.
fn rejoin(banquet: Puzzle, service: Service) -> List<Move>? {
  if service.queue.rules != :banquet { return none }
  for from in reverse 0..banquet.route.size {
    for is_turned in [false, true] {
      var played = copy service
      if is_turned { _ = played.play(:turn_over) }
      for move in banquet.route[from..] {
        if not played.play(move) { break }
      }

      if played.is_over() { return played.moves }
    }
  }

  none
}

fn search(puzzle: Puzzle, service: Service, shapes: [Shape]) -> List<Move>? {
  if closing_move(service) is some(move) { return service.moves + [move] }
  if rejoin(puzzle, service) is some(route) { return route }
  var passes = 0, played = copy service
  for Step { ticket, way } in try steps_through(
    Sketch.of(service),
    service.queue,
    shapes,
    edit passes,
  ) {
    for move in shapes[way.shape].recipe.moves_from(played.towel)
        + [played.offer(ticket, way.patch)] {
      _ = played.play(move)
    }
  }

  played.moves
}

// The hand-over that would end the game, if the towel will do as it lies. The player may have
// folded it in a way that isn't among the search's shapes.
fn closing_move(service: Service) -> Move? {
  [last] = service.queue.unserved() else return none
  move = service.offer(last, try patches.likeliest(service.towel, service.queue.tickets[last]))
  if service.towel_after(move) is none { none } else { move }
}

data Step { ticket: Size, way: Way }

// A patch's own faces have to be spent sooner or later, so they don't count against its ticket.
fn Step.waste(self, shapes: [Shape]) -> Int {
  @way.cost(shapes) - 4 * @way.patch.width() * @way.patch.height()
}

// A way to serve each ticket that's left, and the order to do it in.
fn steps_through(sketch: Sketch, queue: Queue, shapes: [Shape], edit passes: Int) -> List<Step>? {
  unserved = queue.unserved()
  if unserved.is_empty() { return [] }
  if passes >= most_passes { return none }
  passes += 1

  // Stains never come off, so a ticket that can't be served now can't be served later.
  if not unserved.all(later => sketch.can_serve(shapes, queue.tickets[later])) { return none }
  steps = queue.choices()
    .flat_map(ticket => sketch.ways(shapes, queue.tickets[ticket]).map(way => Step { ticket, way }))
  var tried = Set<(Size, Sketch)>()
  for step in steps.sorted_by(step => step.waste(shapes)) {
    if tried.size == most_branches { break }
    if not tried.add((step.ticket, step.way.after)) { continue }
    if steps_through(step.way.after, queue.after(step.ticket), shapes, edit passes) is some(rest) {
      return [step] + rest
    }
  }

  none
}

// The places to try from, as counts of moves: now, and then the start of each ticket, latest first.
pub fn fallbacks(service: Service) -> List<Size> {
  var counts: List<Size> = [service.moves.size]
  for count in reverse 0..service.moves.size {
    if count == 0 or service.moves[count - 1] is :hand_over(_) | :serve(_, _) { counts.push(count) }
  }

  counts
}
