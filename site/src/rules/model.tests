// A slow, plain kitchen, written from README.md's rules, and drawn games that hold Service to it.
// It shares the rules' data types, but must call none of their functions.
import random { Rng }
import ./calendar { PuzzleNumber }
import ./grid { Area, Edge, Fold, Spot }
import ./lay { Cloth, Face, Side }
import ./patches
import ./puzzle { Puzzle }
import ./queue { Rules }
import ./record { record_of }
import ./service { Move, Service }
import ./ticket { Cook, Ticket }
import ./towel { Mark, Stain }

// The faces on each spot that has any, from the top down.
type Piles = Map<Spot, List<Face>>

data Kitchen {
  rules: Rules,
  tickets: List<Ticket>,
  served: Size,
  waits: Map<Cook, Int>,
  // Each served ticket, with the number that have been served since.
  ages: Map<Size, Int> = Map(),
  piles: Piles,
  earlier: List<Piles>,
  marks: Map<Face, List<Mark>>,
  // The pairs of squares that have ever been on one pile.
  met: Set<(Size, Size)> = Set(),
}

fn open_kitchen(rules: Rules, cloth: Cloth, tickets: [Ticket]) -> Kitchen {
  waits = Map.of(Cook.all, cook => (cook, 0))
  var kitchen = Kitchen {
    rules,
    tickets,
    served: 0,
    waits,
    piles: Map(),
    earlier: [],
    marks: Map(),
  }

  for y in 0..cloth.rows {
    for x in 0..cloth.columns {
      pile = [Side.front, :back].map(side => Face { square: y * cloth.columns + x, side }).list()
      for face in pile { kitchen.marks[face] = [] }
      kitchen.piles[Spot { x, y }] = pile
    }
  }

  kitchen
}

// Returns whether the move is allowed.
fn Kitchen.play(edit self, move: Move) -> Bool {
  if @served == @tickets.size { return false }
  match move {
    :fold(fold) => if not @fold(fold) { return false }
    :unfold => @piles = @earlier.pop() else return false
    :turn_over => {
      @piles = turned(@piles)
      @earlier = @earlier.map(turned)
    }
    :hand_over(patch) => {
      if @rules == :banquet or not @will_do(patch, @tickets[@served]) { return false }
      @wipe(patch, @served)
    }
    :serve(number, patch) => {
      if @rules == :evening or not @in_turn().has(number) { return false }
      if not @will_do(patch, @tickets[number]) { return false }
      @wipe(patch, number)
    }
  }

  // Sauce prints whenever it touches, so this presses after every move, and not just after a fold.
  @press()
  true
}

fn turned(piles: Piles) -> Piles {
  Map.of(piles.keys(), spot => (Spot { x: -1 - spot.x, y: spot.y }, piles[spot].reversed()))
}

// Where a fold carries a spot's pile, or none if it leaves that one lying.
fn landing(fold: Fold, spot: Spot) -> Spot? {
  (x, y, line) = (spot.x, spot.y, fold.line)
  match fold.edge {
    :left if x < line => Spot { x: line + (line - 1 - x), y }
    :right if x >= line => Spot { x: line - 1 - (x - line), y }
    :top if y < line => Spot { x, y: line + (line - 1 - y) }
    :bottom if y >= line => Spot { x, y: line - 1 - (y - line) }
    else => none
  }
}

fn Kitchen.fold(edit self, fold: Fold) -> Bool {
  var piles = copy @piles
  piles.retain((spot, _) => landing(fold, spot) is none)
  if piles.size == 0 or piles.size == @piles.size { return false }
  for spot, pile in @piles {
    if landing(fold, spot) is some(to) { piles[to] = pile.reversed() + (@piles.get(to) else []) }
  }

  for _, pile in piles {
    for upper in pile {
      for lower in pile { @met.add((upper.square, lower.square)) }
    }
  }

  @earlier.push(replace(edit @piles, piles))
  true
}

fn spots_of(patch: Area) -> List<Spot> {
  var spots = List<Spot>()
  for x in patch.left..patch.right {
    for y in patch.top..patch.bottom { spots.push(Spot { x, y }) }
  }

  spots
}

// The tickets that may be served, the lowest first.
fn Kitchen.in_turn(self) -> List<Size> {
  var firsts = Map<Cook, Size>()
  for number, ticket in @tickets {
    if @ages.has(number) { continue }
    if @rules == :evening { return [number] }
    _ = firsts.get_or_insert(ticket.job.cook, number)
  }

  longest = firsts.keys().map(cook => @waits[cook]).max() else 0
  firsts.retain((cook, _) => longest < 3 or @waits[cook] == longest)
  firsts.values()
}

fn Kitchen.is_dry(self, stain: Stain) -> Bool {
  stain.mess is :scorch | :cocoa or (@rules == :banquet and @ages[stain.ticket] >= 2)
}

fn Kitchen.will_do(self, patch: Area, ticket: Ticket) -> Bool {
  sides = [patch.right - patch.left, patch.bottom - patch.top]
  sides.sorted() == [ticket.width, ticket.height].sorted() and spots_of(patch).all(spot => {
    @piles.get(spot) is some(pile) and pile.size / 2 >= ticket.layers and @marks[pile[0]].is_empty()
  })
}

fn Kitchen.wipe(edit self, patch: Area, number: Size) {
  job = @tickets[number].job
  for spot in spots_of(patch) {
    stain = Stain { ticket: number, mess: job.mess, patch, spot }
    for depth, face in @piles[spot] {
      if depth == 0 {
        @marks[face].push(Mark { stain, cause: :wiped })
      } else if depth / 2 < job.soak {
        @marks[face].push(Mark { stain, cause: :soaked })
      }
    }
  }

  @served += 1
  for cook in Cook.all {
    @waits[cook] = if cook == job.cook { 0 } else { @waits[cook] + 1 }
  }

  for earlier in @ages.keys() { @ages[earlier] += 1 }
  @ages[number] = 0
}

fn Kitchen.press(edit self) {
  for _, pile in @piles {
    for i in 1..pile.size - 1 by 2 {
      for (from, to) in [(pile[i], pile[i + 1]), (pile[i + 1], pile[i])] {
        for mark in copy @marks[from] {
          if @is_dry(mark.stain) or @marks[to].any(own => own.stain == mark.stain) { continue }
          @marks[to].push(Mark { stain: mark.stain, cause: :printed })
        }
      }
    }
  }
}

// A move that someone might try. About half of them are against the rules.
fn Kitchen.draw_move(self, edit rng: Rng) -> Move {
  spot = rng.choice(@piles.keys()) else panic("a towel has squares")
  near = Spot { x: spot.x + rng.between(-1, 1), y: spot.y + rng.between(-1, 1) }
  match rng.below(12) {
    0 => :turn_over
    1..=3 => :unfold
    4..=7 => {
      edge = Edge.all[rng.below(4)]
      :fold(Fold { edge, line: if edge is :left | :right { near.x } else { near.y } })
    }
    8 => :hand_over(patch_at(near, rng.between(0, 4), rng.between(0, 4)))
    else => {
      number = @draw_ticket(edit rng)
      ticket = @tickets.get(number) else return :hand_over(patch_at(spot, 2, 1))
      sized = @patches_for(ticket)
      good = if rng.chance(0.7) {
        rng.choice(sized.filter(patch => @will_do(patch, ticket)))
      } else {
        none
      }

      patch = good else rng.choice(sized) else panic("a towel has squares")

      // Now and then, it's handed over in the way that belongs to the other rules.
      if (@rules == :banquet) == rng.chance(0.9) {
        :serve(number, patch)
      } else {
        :hand_over(patch)
      }
    }
  }
}

fn Kitchen.draw_ticket(self, edit rng: Rng) -> Size {
  if @rules == :banquet and rng.chance(0.3) { return Size(rng.below(@tickets.size + 1)) }
  rng.choice(@in_turn()) else @served
}

// Every patch of the ticket's size that has its first corner on the towel.
fn Kitchen.patches_for(self, ticket: Ticket) -> List<Area> {
  (width, height) = (ticket.width, ticket.height)
  @piles.keys().flat_map(at => [patch_at(at, width, height), patch_at(at, height, width)])
}

fn patch_at(corner: Spot, width: Int, height: Int) -> Area {
  Area { left: corner.x, top: corner.y, right: corner.x + width, bottom: corner.y + height }
}

// One game, as both sides have played it. `past` has the service before each of its moves, and
// `at_tickets` has the kitchen before dinner and after each ticket.
data Game { service: Service, kitchen: Kitchen, past: List<Service>, at_tickets: List<Kitchen> }

// Makes the move in both, and expects the same answer, the same piles and the same lists of stains.
fn Game.play(edit self, move: Move) {
  (service, kitchen) = (copy @service, copy @kitchen)
  is_allowed = @kitchen.play(move)
  expect @service.play(move) == is_allowed
  expect @service.served == @kitchen.served
  for spot, pile in @kitchen.piles { expect @service.towel.lay.pile(spot) == pile }
  for face, marks in @kitchen.marks { expect @service.towel.marks(face) == marks }

  // The page's forecast and its count were right.
  clean = kitchen.marks.keys().filter(face => kitchen.marks[face].is_empty())
  spoiled = clean.filter(face => not @kitchen.marks[face].is_empty())
  expect Set.of(service.spoiled_by(move)) == Set.of(spoiled)
  expect @service.towel.clean_faces() == clean.size - spoiled.size

  if not is_allowed { return }
  @check_readings()
  @past.push(service)
  if @kitchen.served > kitchen.served { @at_tickets.push(@kitchen) }
}

// What the chart and the order say about the towel as it lies now.
fn Game.check_readings(self) {
  towel = @service.towel
  for _, pile in @kitchen.piles {
    for depth, face in pile { expect towel.lay.is_on_top(face) == (depth == 0) }
  }

  for face, marks in @kitchen.marks {
    tickets = Set.of(marks.map(mark => mark.stain.ticket)).keys()
    expect towel.marks_by_ticket(face)
      == tickets.filter_map(ticket => marks.first_where(mark => mark.stain.ticket == ticket))
    expect marks.all(mark => towel.is_wet(mark.stain) != @kitchen.is_dry(mark.stain))
  }

  var needed = 0
  for number, ticket in @kitchen.tickets {
    if not @kitchen.ages.has(number) { needed += ticket.width * ticket.height }
  }

  expect @service.faces_needed() == needed
  for number, age in @kitchen.ages {
    will_dry =
      @kitchen.rules == :banquet and @kitchen.tickets[number].job.mess is not :scorch | :cocoa
    expect @service.dries_in(number) == if will_dry { some(max(0, 2 - age)) } else { none }
  }

  expect @service.queue.order == @kitchen.ages.keys()
  expect @service.queue.choices() == @kitchen.in_turn()
  for cook, wait in @kitchen.waits { expect @service.queue.wait_of(cook) == wait }

  ticket = @kitchen.tickets[@kitchen.in_turn().first() else return]
  for spot, pile in @kitchen.piles {
    expect patches.is_stained(towel, spot) == not @kitchen.marks[pile[0]].is_empty()
    expect patches.is_thin(towel, spot, ticket) == (pile.size / 2 < ticket.layers)
  }

  // If any patch would do, the page starts on one.
  expect (patches.likeliest(towel, ticket) is some(patch) and @kitchen.will_do(patch, ticket))
    == @kitchen.patches_for(ticket).any(patch => @kitchen.will_do(patch, ticket))
}

fn Game.check_undo(self) {
  expect @service.rewound(@past.size) == @service
  for count, service in @past { expect @service.rewound(count) == service }
}

fn Game.check_records(self) {
  columns = @service.towel.cloth.columns
  for served, kitchen in @at_tickets {
    record = record_of(@service, served)
    for face, marks in kitchen.marks { expect record.towel.marks(face) == marks }
    for spot, pile in @at_tickets[0].piles { expect record.towel.lay.pile(spot) == pile }
    for ticket in 0..kitchen.tickets.size {
      expect record.reach_of(ticket)
        == kitchen.marks.count((_, marks) => marks.any(mark => mark.stain.ticket == ticket))
    }

    // Two neighbors only come to lie on one pile by a crease between them.
    creases = kitchen.met.keys()
    across =
      creases.filter(((a, b)) => b == a + 1 and b % columns != 0).map(((_, b)) => b % columns)
    down = creases.filter(((a, b)) => b == a + columns).map(((_, b)) => b / columns)
    expect Set.of(record.column_creases) == Set.of(across)
    expect Set.of(record.row_creases) == Set.of(down)
  }
}

// Follows the chef for some moves and then strays, so that the late tickets are tried too.
fn play_drawn_game(puzzle: Puzzle, followed: Size, edit rng: Rng) {
  kitchen = open_kitchen(
    if puzzle.number > 364 { :banquet } else { :evening },
    puzzle.cloth,
    puzzle.tickets,
  )
  var game = Game { service: puzzle.after([]), kitchen, past: [], at_tickets: [kitchen] }

  for move in puzzle.route[..followed] { game.play(move) }

  if followed == puzzle.route.size { expect game.kitchen.served == puzzle.tickets.size }
  for _ in 0..60 { game.play(game.kitchen.draw_move(edit rng)) }

  game.check_undo()
  game.check_records()
}

test "on every evening and at every banquet, the chef's game and a stray one match the plain kitchen" {
  set_time_limit(5m)
  puzzle = Puzzle(each(1..=416))
  var rng = random.new(puzzle.number)
  play_drawn_game(puzzle, puzzle.route.size, edit rng)
  play_drawn_game(puzzle, rng.below(puzzle.route.size), edit rng)
}

test "a drawn game matches the plain kitchen" (number: PuzzleNumber, seed: u32) {
  set_time_limit(2m)
  puzzle = Puzzle(number)
  var rng = random.new(seed)
  play_drawn_game(puzzle, 0, edit rng)
  play_drawn_game(puzzle, rng.below(puzzle.route.size), edit rng)
}
