// One puzzle as it's played: the moves so far, the towel that they've made, and who is next.
import json { Json }
import ./grid { Area, Fold, Spot }
import ./lay { Cloth, Face }
import ./queue { Queue, Rules, the_last_hand_over_serves_the_last_ticket }
import ./ticket { Ticket }
import ./towel { Towel, Wipe }

// An evening's patch goes to whoever is next. At a banquet, the player has to name the ticket.
pub type Move = fold(Fold) | unfold | turn_over | hand_over(Area) | serve(ticket: Size, patch: Area)
Move is Json

// Why a cook won't take a patch.
pub type Objection = off_the_towel | wrong_size | stained | too_thin

// What a cook is owed: cloth of the right size that's thick enough all over, with no stain on top.
pub spec fn satisfies(towel: Towel, patch: Area, ticket: Ticket) -> Bool {
  patch.left < patch.right
    and patch.top < patch.bottom
    and ticket.has_size_of(patch)
    and (every y in patch.top..patch.bottom {
      every x in patch.left..patch.right {
        towel.lay.layers_at(Spot { x, y }) >= max(1, ticket.layers)
      }
    })
    and every square, place in towel.lay.places {
      if patch.has(place.spot) and towel.lay.layers_over(square) == 0 {
        towel.marks(Face { square, side: place.up }).is_empty()
      }
    }
}

pub fn objection(towel: Towel, patch: Area, ticket: Ticket) -> Objection? {
  claim (result is none) == satisfies(towel, patch, ticket)

  if not towel.lay.bounds().encloses(patch) { return :off_the_towel }
  if not ticket.fits(patch) { return :wrong_size }
  for square, place in towel.lay.places {
    is_offered = patch.has(place.spot) and towel.lay.layers_over(square) == 0
    if is_offered and not towel.is_clean(Face { square, side: place.up }) { return :stained }
  }

  for y in patch.top..patch.bottom {
    for x in patch.left..patch.right {
      if towel.lay.layers_at(Spot { x, y }) < max(1, ticket.layers) { return :too_thin }
    }
  }

  none
}

// At a banquet, a ticket's sauce dries as soon as this many more have been served.
const drying_time = 2

pub type Service {
  pub readonly queue: Queue,
  pub readonly towel: Towel,
  pub readonly moves: List<Move>,
  pub readonly served: Size,
}
  claim @served == @queue.order.size
  claim @served == @moves.count(move => move is :hand_over(_) | :serve(_, _))
  claim @towel.creases.size == folds_left_in(@moves)
  // The towel and the queue depend on nothing but the moves, so any two games with the same moves
  // are the same.
  claim outcome(@queue.rules, @towel.cloth, @queue.tickets, @moves) == some((@towel, @queue))
  claim @towel.lists_each_stain_once()
  // Every stain is the mess of a ticket that has been served.
  claim every face: Face {
    if @towel.has_face(face) {
      every mark in @towel.marks(face) {
        @queue.order.has(mark.stain.ticket)
          and mark.stain.mess == @queue.tickets[mark.stain.ticket].job.mess
      }
    }
  }
  // At a banquet, all but the last two tickets to be served have dried. On an evening, none has.
  claim @towel.dried
    == @queue.order[..if @queue.rules == :banquet { max(0, @served - 2) } else { 0 }]

// What these moves make of a fresh towel and queue, or none if one of them isn't allowed.
spec fn outcome(rules: Rules, cloth: Cloth, tickets: [Ticket], moves: [Move]) -> (Towel, Queue)? {
  last = moves.last() else return (Towel(cloth), Queue(rules, tickets))
  (towel, queue) = try outcome(rules, cloth, tickets, moves[..moves.size - 1])
  if queue.order.size == queue.tickets.size { return none }
  match last {
    :fold(fold) => if towel.lay.is_parted_by(fold) { (towel.folded(fold), queue) } else { none }
    :unfold => (try towel.unfolded(), queue)
    :turn_over => (towel.turned_over(), queue)
    :hand_over(patch) => if rules == :evening {
      handed(towel, queue, queue.order.size, patch)
    } else {
      none
    }
    :serve(ticket, patch) => if rules == :banquet {
      handed(towel, queue, ticket, patch)
    } else {
      none
    }
  }
}

spec fn handed(towel: Towel, queue: Queue, ticket: Size, patch: Area) -> (Towel, Queue)? {
  if not (queue.is_in_turn(ticket) and satisfies(towel, patch, queue.tickets[ticket])) {
    return none
  }

  job = queue.tickets[ticket].job
  wiped = towel.wiped(Wipe { ticket, mess: job.mess, patch, soak: job.soak })
  if queue.rules == :evening or queue.order.size < 2 { return (wiped, queue.after(ticket)) }
  (wiped.with_dried(queue.order[queue.order.size - 2]), queue.after(ticket))
}

// If all these moves are allowed, so are the first `count` of them.
proof fn the_start_of_a_game_is_a_game(
  rules: Rules,
  cloth: Cloth,
  tickets: [Ticket],
  moves: [Move],
  count: Int,
) {
  require 0 <= count <= moves.size

  claim if outcome(rules, cloth, tickets, moves) is not none {
    outcome(rules, cloth, tickets, moves[..count]) is not none
  }

  if count < moves.size {
    the_start_of_a_game_is_a_game(rules, cloth, tickets, moves[..moves.size - 1], count)
  }
}

spec fn folds_left_in(moves: [Move]) -> Int {
  moves.count(move => move is :fold(_)) - moves.count(move => move is :unfold)
}

pub fn Service.new(rules: Rules, cloth: Cloth, tickets: [Ticket]) -> Service {
  claim result.queue == Queue(rules, tickets)
    and result.towel == Towel(cloth)
    and result.moves.is_empty()

  Service { queue: Queue(rules, tickets), towel: Towel(cloth), moves: [], served: 0 }
}

pub fn Service.is_over(self) -> Bool { @served == @queue.tickets.size }

// How many more hand-overs it takes to dry a served ticket's sauce, which is 0 once it has dried.
// It's none if the ticket has left no sauce, or this is an evening.
pub fn Service.dries_in(self, ticket: Size) -> Int? {
  claim (result is not none)
    == (@queue.rules == :banquet
      and @queue.order.has(ticket)
      and @queue.tickets[ticket].job.mess.is_wet)
  claim if result is some(left) { 0 <= left <= 2 and (left == 0) == @towel.dried.has(ticket) }
  claim if result is some(left) and left > 0 { @queue.order[@served - 3 + left] == ticket }

  turn = try @queue.order.find(ticket)
  if @queue.rules == :evening or not @queue.tickets[ticket].job.mess.is_wet { return none }
  max(0, turn + 1 + drying_time - @served)
}

// The move that offers this patch for a ticket that may be served.
pub fn Service.offer(self, ticket: Size, patch: Area) -> Move {
  if @queue.rules == :banquet { :serve(ticket, patch) } else { :hand_over(patch) }
}

// Only folding counts toward the score. Opening a fold and turning the towel over are free.
pub fn count_folds(moves: [Move]) -> Size {
  claim result
    == moves.size - moves.count(move => move is :unfold | :turn_over | :hand_over(_) | :serve(_, _))

  moves.count(move => move is :fold(_))
}

// Makes a move if the rules allow it, and returns whether they did.
pub fn Service.play(edit self, move: Move) -> Bool {
  spec queue = old @queue
  claim @queue.rules == queue.rules and @queue.tickets == queue.tickets
  claim if result { @moves == old @moves + [move] } else { identical(self, old self) }

  // The page's forecasts and its buttons ask `towel_after`, which always tells what will happen.
  claim (old self).towel_after(move) == if result { some(@towel) } else { none }

  // Until closing time, a fold is made just when it has cloth on both sides of its line, a fold can
  // be opened just when one is still in the towel, and the towel can always be turned over.
  spec is_open = old @served < queue.tickets.size
  claim if move is :fold(fold) { result == (is_open and (old @towel).lay.is_parted_by(fold)) }
  claim if move is :unfold { result == (is_open and folds_left_in(old @moves) > 0) }
  claim if move is :turn_over { result == is_open }

  // A cook is served just when it's their turn, and they're handed what they asked for.
  claim if move is :hand_over(patch) {
    result
      == (queue.rules == :evening
        and is_open
        and satisfies(old @towel, patch, queue.tickets[old @served]))
  }

  claim if move is :serve(ticket, patch) {
    result
      == (queue.rules == :banquet
        and queue.is_in_turn(ticket)
        and satisfies(old @towel, patch, queue.tickets[ticket]))
  }

  claim @served
    == old @served + (if result and move is :hand_over(_) | :serve(_, _) { 1 } else { 0 })
  claim queue.order.is_prefix_of(@queue.order)
  claim if result and move is :serve(ticket, _) { @queue.order == queue.order + [ticket] }

  // No move ever takes a stain off.
  claim every face: Face {
    if (old @towel).has_face(face) { (old @towel).marks(face).is_prefix_of(@towel.marks(face)) }
  }

  // A fold prints by contact alone, and opening a fold or turning the towel over stains nothing.
  claim if result and move is :fold(fold) {
    @towel == (old @towel).folded(fold) and @towel.is_printed_from(old @towel)
  }

  claim if result and move is :unfold {
    (old @towel).unfolded() == @towel and @towel.is_stained_as(old @towel)
  }

  claim if result and move is :turn_over {
    @towel == (old @towel).turned_over() and @towel.is_stained_as(old @towel)
  }

  // The stain that's left is the one on the ticket, on the patch that was handed over.
  claim if result and move is :hand_over(patch) {
    job = queue.tickets[old @served].job
    @towel
      == (old @towel).wiped(Wipe { ticket: old @served, mess: job.mess, patch, soak: job.soak })
  }

  claim if result and move is :serve(ticket, patch) {
    job = queue.tickets[ticket].job
    wiped = (old @towel).wiped(Wipe { ticket, mess: job.mess, patch, soak: job.soak })
    @towel.is_stained_as(wiped) and @towel.lay == wiped.lay and @towel.creases == wiped.creases
  }

  proof the_last_hand_over_serves_the_last_ticket(@queue)
  @towel = @towel_after(move) else return false
  @moves.push(move)
  ticket = match move {
    :hand_over(_) => @served
    :serve(named, _) => named
    else => return true
  }

  @queue = @queue.after(ticket)
  @served += 1
  true
}

// What a move would make of the towel, or none if it isn't allowed.
pub fn Service.towel_after(self, move: Move) -> Towel? {
  if @is_over() { return none }
  is_banquet = @queue.rules == :banquet
  match move {
    :fold(fold) => if fold.crosses(@towel.lay.bounds()) { @towel.folded(fold) } else { none }
    :unfold => @towel.unfolded()
    :turn_over => @towel.turned_over()
    :hand_over(patch) => if is_banquet { none } else { @towel_back_from(@served, patch) }
    :serve(ticket, patch) => if is_banquet { @towel_back_from(ticket, patch) } else { none }
  }
}

// The towel as it comes back from this ticket's cook, or none if they won't take it.
fn Service.towel_back_from(self, ticket: Size, patch: Area) -> Towel? {
  if not @queue.may_serve(ticket) { return none }
  if objection(@towel, patch, @queue.tickets[ticket]) is not none { return none }
  job = @queue.tickets[ticket].job
  wiped = @towel.wiped(Wipe { ticket, mess: job.mess, patch, soak: job.soak })
  if @queue.rules == :evening or @served < drying_time { return wiped }
  wiped.with_dried(@queue.order[@served - drying_time])
}

// Plays these moves on a fresh towel, up to the first one that isn't allowed.
pub fn replay(rules: Rules, cloth: Cloth, tickets: [Ticket], moves: [Move]) -> Service {
  claim result.queue.rules == rules
    and result.towel.cloth == cloth
    and result.queue.tickets == tickets
  claim result.moves.is_prefix_of(moves)
  claim if outcome(rules, cloth, tickets, moves) is not none { result.moves == moves }
  claim if moves.get(result.moves.size) is some(next) { result.towel_after(next) is none }

  var service = Service(rules, cloth, tickets)
  for at, move in moves {
    invariant service.moves == moves[..at]

    proof the_start_of_a_game_is_a_game(rules, cloth, tickets, moves, at + 1)
    prove moves[..at + 1][..at] == service.moves
    if not service.play(move) { break }
  }

  service
}

// Saves and Undo keep only the moves, and those are enough to bring back the whole game.
pub proof fn a_replay_restores_the_game(service: Service) {
  claim replay(service.queue.rules, service.towel.cloth, service.queue.tickets, service.moves)
    == service
}

// The service as it was after its first `count` moves.
pub fn Service.rewound(self, count: Size) -> Service {
  require count <= @moves.size
  claim result.moves == @moves[..count]
    and result.queue.rules == @queue.rules
    and result.queue.tickets == @queue.tickets
    and result.towel.cloth == @towel.cloth

  proof the_start_of_a_game_is_a_game(@queue.rules, @towel.cloth, @queue.tickets, @moves, count)
  replay(@queue.rules, @towel.cloth, @queue.tickets, @moves[..count])
}

// The clean faces that a move would stain.
pub fn Service.spoiled_by(self, move: Move) -> List<Face> {
  claim every face: Face {
    result.has(face)
      == (@towel.has_face(face)
        and @towel_after(move) is some(after)
        and @towel.marks(face).is_empty()
        and not after.marks(face).is_empty())
  }

  after = @towel_after(move) else return []
  @towel.cloth.faces().filter(face => @towel.is_clean(face) and not after.is_clean(face))
}

// Each ticket uses up at least as many clean faces as its patch has squares.
pub fn Service.faces_needed(self) -> Int {
  @queue.unserved().sum(left => @queue.tickets[left].width * @queue.tickets[left].height)
}
