// Looks for a way to finish the evening from wherever the player has got to.
import ./calendar { EveningNumber }
import ./evening { Evening }
import ./patches
import ./service { Move, Service }
import ./shape { Shape, shapes_of }
import ./sketch { Sketch, Way }
import ./ticket { Ticket }

// A search that passes over the shapes this many times gives up, so that the page doesn't hang.
const most_passes = 150

// Only this many of the least wasteful ways to serve each ticket are followed up.
const most_branches = 6

// The shapes that a search tries. Even on a day when the chef makes do with one fold at a time, the
// player may have left a way that takes more.
pub fn shapes_for(evening: Evening) -> List<Shape> { shapes_of(evening.cloth, 3) }

// A way through that has been found. Later hints keep to it, so they don't contradict each other.
// The first `played` moves of the route are the player's own.
pub type Plan { evening: EveningNumber, route: List<Move>, played: Size }

pub fn plan_from(evening: Evening, service: Service, shapes: [Shape]) -> Plan? {
  route = try finish(evening, service, shapes)
  Plan { evening: evening.number, route, played: service.moves.size }
}

// It's none if the player has left the plan's route, or gone back to before it was made.
pub fn Plan.next_move(self, evening: Evening, service: Service) -> Move? {
  if @evening != evening.number or not @route.starts_with(service.moves) { return none }
  if service.moves.size < @played { return none }
  @route.get(service.moves.size)
}

// A plan is made for one game, and asked about another after any moves, Undos or fresh starts.
pub proof fn a_kept_plan_gives_only_the_chefs_advice(
  evening: Evening,
  asked: Service,
  later: Service,
  shapes: [Shape],
) {
  spec advised = plan_from(evening, asked, shapes)?.next_move(evening, later)

  // It never gives back one of the player's own moves.
  claim if advised is not none { later.moves.starts_with(asked.moves) }

  // It never leads anyone off the chef's route.
  claim if advised is not none and evening.route.starts_with(later.moves) {
    advised == evening.route.get(later.moves.size)
  }

  // Someone who follows it is given each of its moves in turn.
  claim if finish(evening, asked, shapes) is some(route)
      and later.moves.starts_with(asked.moves)
      and route.starts_with(later.moves) {
    advised == route.get(later.moves.size)
  }
}

// A whole evening's moves that begin with the player's. It's none if the search finds no way,
// though there may still be one.
fn finish(evening: Evening, service: Service, shapes: [Shape]) -> List<Move>? {
  claim if result is some(route) {
    route.starts_with(service.moves) and evening.after(route).is_over()
  }

  // Someone who has kept to the chef's route is always shown the rest of it.
  claim if evening.route.starts_with(service.moves) { result == evening.route }

  route = if evening.route.starts_with(service.moves) {
    evening.route
  } else {
    try search(service, shapes)
  }

  // The search only works on a sketch, so the real towel has the last word.
  is_sound = route.starts_with(service.moves) and evening.after(route).is_over()
  if is_sound { route } else { none }
}

fn search(service: Service, shapes: [Shape]) -> List<Move>? {
  if closing_move(service) is some(move) { return service.moves + [move] }
  var passes = 0, played = copy service
  ways = try ways_through(
    Sketch.of(service),
    service.queue.tickets[service.served..],
    shapes,
    edit passes,
  )
  for way in ways {
    for move in shapes[way.shape].recipe.moves_from(played.towel) + [:hand_over(way.patch)] {
      _ = played.play(move)
    }
  }

  played.moves
}

// The hand-over that would end the evening, if the towel will do as it lies. The player may have
// folded it in a way that isn't among the search's shapes.
fn closing_move(service: Service) -> Move? {
  [last] = service.queue.tickets[service.served..] else return none
  move = Move.hand_over(try patches.likeliest(service.towel, last))
  if service.towel_after(move) is none { none } else { move }
}

// A way to serve each of these tickets in turn.
fn ways_through(
  sketch: Sketch,
  tickets: [Ticket],
  shapes: [Shape],
  edit passes: Int,
) -> List<Way>? {
  ticket = tickets.first() else return []
  if passes >= most_passes { return none }
  passes += 1

  // Stains never come off, so a ticket that can't be served now can't be served later.
  if not tickets.all(later => sketch.can_serve(shapes, later)) { return none }
  var tried = Set<Sketch>()
  for way in sketch.ways(shapes, ticket).sorted_by(way => way.cost(shapes)) {
    if tried.size == most_branches { break }
    if not tried.add(way.after) { continue }
    if ways_through(way.after, tickets[1..], shapes, edit passes) is some(rest) {
      return [way] + rest
    }
  }

  none
}

// The places to try from, as counts of moves: now, and then the start of each ticket, latest first.
pub fn fallbacks(service: Service) -> List<Size> {
  var counts: List<Size> = [service.moves.size]
  for count in reverse 0..service.moves.size {
    if count == 0 or service.moves[count - 1] is :hand_over(_) { counts.push(count) }
  }

  counts
}
