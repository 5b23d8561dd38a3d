// One evening as it's played: the moves so far, the towel that they've made, and who is next.
import json { Json }
import ./grid { Area, Fold, Spot }
import ./lay { Cloth, Face }
import ./ticket { Ticket }
import ./towel { Towel, Wipe }

pub type Move = fold(Fold) | unfold | turn_over | hand_over(Area)
Move is Json

// Why a cook won't take a patch.
pub type Objection = off_the_towel | wrong_size | stained | too_thin

// What a cook is owed: cloth of the right size that's thick enough all over, with no stain on top.
pub spec fn satisfies(towel: Towel, patch: Area, ticket: Ticket) -> Bool {
  patch.left < patch.right
    and patch.top < patch.bottom
    and ticket.fits(patch)
    and (every y in patch.top..patch.bottom {
      every x in patch.left..patch.right {
        towel.lay.layers_at(Spot { x, y }) >= max(1, ticket.layers)
      }
    })
    and every square, place in towel.lay.places {
      if patch.has(place.spot) and towel.lay.layers_over(square) == 0 {
        towel.marks(Face { square, side: place.up }).is_empty()
      }
    }
}

pub fn objection(towel: Towel, patch: Area, ticket: Ticket) -> Objection? {
  claim (result is none) == satisfies(towel, patch, ticket)

  if not towel.lay.bounds().encloses(patch) { return :off_the_towel }
  if not ticket.fits(patch) { return :wrong_size }
  for square, place in towel.lay.places {
    is_offered = patch.has(place.spot) and towel.lay.layers_over(square) == 0
    if is_offered and not towel.is_clean(Face { square, side: place.up }) { return :stained }
  }

  for y in patch.top..patch.bottom {
    for x in patch.left..patch.right {
      if towel.lay.layers_at(Spot { x, y }) < max(1, ticket.layers) { return :too_thin }
    }
  }

  none
}

pub type Service {
  pub readonly tickets: List<Ticket>,
  pub readonly towel: Towel,
  pub readonly moves: List<Move>,
  pub readonly served: Size,
}
  claim @served <= @tickets.size
  claim @served == @moves.count(move => move is :hand_over(_))
  claim @towel.creases.size == folds_left_in(@moves)
  claim @towel.lists_each_stain_once()
  // Every stain is the mess of a ticket that has been served.
  claim every face: Face {
    if @towel.has_face(face) {
      every mark in @towel.marks(face) {
        mark.stain.ticket < @served and mark.stain.mess == @tickets[mark.stain.ticket].job.mess
      }
    }
  }

spec fn folds_left_in(moves: [Move]) -> Int {
  moves.count(move => move is :fold(_)) - moves.count(move => move is :unfold)
}

pub fn Service.new(cloth: Cloth, tickets: [Ticket]) -> Service {
  claim result.tickets == tickets and result.towel == Towel(cloth) and result.moves.is_empty()

  Service { tickets, towel: Towel(cloth), moves: [], served: 0 }
}

// The ticket that's up, or none at closing time.
pub fn Service.ticket(self) -> Ticket? { @tickets.get(@served) }

pub fn Service.is_over(self) -> Bool { @served == @tickets.size }

// Only folding counts toward the score. Opening a fold and turning the towel over are free.
pub fn count_folds(moves: [Move]) -> Size {
  claim result == moves.size - moves.count(move => move is :unfold | :turn_over | :hand_over(_))

  moves.count(move => move is :fold(_))
}

// Makes a move if the rules allow it, and returns whether they did.
pub fn Service.play(edit self, move: Move) -> Bool {
  claim @tickets == old @tickets
  claim if result { @moves == old @moves + [move] } else { identical(self, old self) }

  // Until closing time, a fold is made just when it has cloth on both sides of its line, a fold can
  // be opened just when one is still in the towel, and the towel can always be turned over.
  spec is_open = old @served < old @tickets.size
  claim if move is :fold(fold) { result == (is_open and (old @towel).lay.is_parted_by(fold)) }
  claim if move is :unfold { result == (is_open and folds_left_in(old @moves) > 0) }
  claim if move is :turn_over { result == is_open }

  // A cook is served just when they're handed what they asked for.
  claim if move is :hand_over(patch) {
    result == (is_open and satisfies(old @towel, patch, @tickets[old @served]))
  }

  claim @served == old @served + (if result and move is :hand_over(_) { 1 } else { 0 })

  // No move ever takes a stain off.
  claim every face: Face {
    if (old @towel).has_face(face) { (old @towel).marks(face).is_prefix_of(@towel.marks(face)) }
  }

  // A fold prints by contact alone, and opening a fold or turning the towel over stains nothing.
  claim if result and move is :fold(fold) {
    @towel == (old @towel).folded(fold) and @towel.is_printed_from(old @towel)
  }

  claim if result and move is :unfold {
    (old @towel).unfolded() == @towel and @towel.is_stained_as(old @towel)
  }

  claim if result and move is :turn_over {
    @towel == (old @towel).turned_over() and @towel.is_stained_as(old @towel)
  }

  // The stain that's left is the one on the ticket, on the patch that was handed over.
  claim if result and move is :hand_over(patch) {
    job = @tickets[old @served].job
    @towel
      == (old @towel).wiped(Wipe { ticket: old @served, mess: job.mess, patch, soak: job.soak })
  }

  @towel = @towel_after(move) else return false
  @moves.push(move)
  if move is :hand_over(_) { @served += 1 }
  true
}

// What a move would make of the towel, or none if it isn't allowed.
pub fn Service.towel_after(self, move: Move) -> Towel? {
  ticket = try @ticket()
  match move {
    :fold(fold) => if fold.crosses(@towel.lay.bounds()) { @towel.folded(fold) } else { none }
    :unfold => @towel.unfolded()
    :turn_over => @towel.turned_over()
    :hand_over(patch) => {
      if objection(@towel, patch, ticket) is not none { return none }
      @towel.wiped(Wipe { ticket: @served, mess: ticket.job.mess, patch, soak: ticket.job.soak })
    }
  }
}

// Plays these moves on a fresh towel, up to the first one that isn't allowed.
pub fn replay(cloth: Cloth, tickets: [Ticket], moves: [Move]) -> Service {
  var service = Service(cloth, tickets)
  for move in moves {
    if not service.play(move) { break }
  }

  service
}

// The service as it was after its first `count` moves.
pub fn Service.rewound(self, count: Size) -> Service {
  replay(@towel.cloth, @tickets, @moves[..count])
}

// The clean faces that a move would stain.
pub fn Service.spoiled_by(self, move: Move) -> List<Face> {
  after = @towel_after(move) else return []
  @towel.cloth.faces().filter(face => @towel.is_clean(face) and not after.is_clean(face))
}

// Each ticket uses up at least as many clean faces as its patch has squares.
pub fn Service.faces_needed(self) -> Int {
  @tickets[@served..].sum(ticket => ticket.width * ticket.height)
}
