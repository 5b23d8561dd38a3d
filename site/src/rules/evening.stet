// Makes an evening. The chef serves the tickets in order, and goes through dinner again until it
// has come out hard enough.
import random { Rng }
import ./calendar { Day }
import ./lay { Cloth }
import ./rehearsal { Rehearsal, wishes }
import ./shape { Shape, shapes_of }
import ./sketch { Sketch }
import ./ticket { Ticket }

const most_rehearsals = 200

pub fn rehearsal_for(day: Day, seed: Int) -> Rehearsal? {
  claim if result is some(rehearsal) { rehearsal.tickets.size == day.tickets }

  shapes = shapes_of(day.cloth(), day.most_folds)
  var rng = random.new(seed)
  for _ in 0..most_rehearsals {
    rehearsal = rehearse(day, shapes, edit rng) else continue
    if not is_too_easy(day.cloth(), shapes, rehearsal.tickets) { return rehearsal }
  }

  none
}

// It's none if the chef runs out of towel.
fn rehearse(day: Day, shapes: [Shape], edit rng: Rng) -> Rehearsal? {
  claim if result is some(rehearsal) { rehearsal.tickets.size == day.tickets }

  var rehearsal = Rehearsal(day, edit rng)
  for turn in 0..day.tickets {
    ideas = think_of(shapes, edit rng)
    wished = wishes(rehearsal.tickets[turn].job, day, edit rng)
    (wish, way) = try rehearsal.first_affordable(ideas, wished, turn)
    shape = ideas[way.shape]
    rehearsal.write_down(turn, wish, shape, way, shape.recipe.moves_from(rehearsal.service.towel))
  }

  rehearsal
}

// The chef thinks of the simple shapes and a few of the rest, so a player can sometimes do better.
fn think_of(shapes: [Shape], edit rng: Rng) -> List<Shape> {
  simple = shapes.partition_point(shape => shape.recipe.folds.size <= 1)
  shapes[..simple] + rng.sample(shapes[simple..], 150)
}

// Whether someone would get through by taking the first patch of the simplest shape every time.
fn is_too_easy(cloth: Cloth, shapes: [Shape], tickets: [Ticket]) -> Bool {
  var sketch = Sketch.fresh(:evening, cloth)
  for ticket in tickets {
    shape =
      shapes.first_where(shape => not sketch.patches(shape, ticket).is_empty()) else return false
    sketch = sketch.pressed(shape).wiped(shape, sketch.patches(shape, ticket)[0], ticket.job)
  }

  true
}
