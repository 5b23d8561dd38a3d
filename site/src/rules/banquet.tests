import random { Rng }
import ./calendar { banquet_in }
import ./lay { Lay }
import ./puzzle { Puzzle }
import ./service { Move, Service, count_folds }
import ./shape { Recipe, Shape, shapes_of }
import ./sketch { Sketch }
import ./ticket { Cook, Job, Ticket }

fn banquets() -> List<Puzzle> { List.filled_by(52, i => Puzzle(banquet_in(Week(i + 1)))) }

test "each banquet has four tickets for each cook, and a route of six folds that's out of order" {
  set_time_limit(2m)
  for banquet in banquets() {
    played = banquet.after(banquet.route)
    expect played.is_over() and played.moves == banquet.route and played.queue.rules == :banquet
    expect (banquet.cloth.columns, banquet.cloth.rows) == (6, 5) and banquet.tickets.size == 12
    expect Cook.all.all(cook => banquet.tickets.count(ticket => ticket.job.cook == cook) == 4)
    expect banquet.tickets.all(ticket => ticket.job.is_hot == (ticket.layers >= 2))
    expect banquet.par() >= 6 and played.queue.order != played.queue.order.sorted()
  }
}

test "the banquets all differ" {
  set_time_limit(2m)
  expect Set.of(banquets().map(banquet => banquet.tickets)).size == 52
}

// Some moves, and how they leave the towel lying.
data Folding { moves: List<Move>, lay: Lay }

// Every way to make just this many new folds, with at most three in the towel. Turning over between
// two folds adds nothing, since it's the same as having made the first from the opposite edge.
fn foldings(service: Service, new_folds: Int) -> List<Folding> {
  var found = List<Folding>(), opened = copy service
  loop {
    if opened.towel.creases.size + new_folds <= 3 {
      (moves, lay) = (opened.moves[service.moves.size..], opened.towel.lay)
      var these: List<Folding> = [
        Folding { moves, lay },
        Folding { moves: moves + [:turn_over], lay: lay.turned_over() },
      ]
      for _ in 0..new_folds {
        these = these.flat_map(so_far => so_far.lay.bounds().folds().map(fold => Folding {
          moves: so_far.moves + [:fold(fold)],
          lay: so_far.lay.folded(fold),
        }))
      }

      found += these
    }

    if not opened.play(:unfold) { return found }
  }
}

// Of the hand-overs that need just this many new folds, those that leave the most clean faces.
fn cleanest(service: Service, new_folds: Int) -> List<List<Move>> {
  sketch = Sketch.of(service)
  var best = List<List<Move>>(), most = 0
  for folding in foldings(service, new_folds) {
    shape = Shape.of(folding.lay, Recipe { is_turned: false, folds: [] })
    for number in service.queue.choices() {
      for way in sketch.ways([shape], service.queue.tickets[number]) {
        clean = way.after.clean_faces()
        if clean > most { best.clear() }
        most = max(most, clean)
        if clean == most { best.push(folding.moves + [:serve(number, way.patch)]) }
      }
    }
  }

  best
}

// The owner's hasty player. His game ends when he's stuck, or has taken more folds than the chef.
fn hasty_earns_star(tickets: [Ticket], par: Int, every_shape: [Shape], edit rng: Rng) -> Bool {
  var service = Service(:banquet, day.cloth(), tickets)
  while not service.is_over() {
    sketch = Sketch.of(service)
    if not service.queue.unserved().all(left => sketch.can_serve(every_shape, tickets[left])) {
      return false
    }

    var best = List<List<Move>>()
    for new_folds in 0..=min(3, par - count_folds(service.moves)) {
      if best.is_empty() { best = cleanest(service, new_folds) }
    }

    for move in rng.choice(best) else return false { expect service.play(move) }
  }

  true
}

// README.md gives this count. These aren't the games by which the seeds were chosen.
test "the hasty player earns the star in at most one game of five" {
  set_time_limit(10m)
  every_shape = shapes_of(day.cloth(), 3)
  var rng = random.new(2027), stars = 0
  for banquet in banquets() {
    for _ in 0..20 {
      if hasty_earns_star(banquet.tickets, banquet.par(), every_shape, edit rng) { stars += 1 }
    }
  }

  expect 5 * stars <= 52 * 20
  expect stars == 11
}

test "the hasty player earns the star on a banquet that takes no planning, given enough folds" {
  set_time_limit(2m)
  every_shape = shapes_of(day.cloth(), 3)
  var rng = random.new(1)
  tickets = List.filled_by(12, i => Ticket {
    job: [Job.rim, :skillet, :dusting][i % 3],
    width: 2,
    height: 1,
    layers: if i % 3 == 1 { 2 } else { 1 },
  })

  expect hasty_earns_star(tickets, 6, every_shape, edit rng)
  expect not hasty_earns_star(tickets, 0, every_shape, edit rng)
}
