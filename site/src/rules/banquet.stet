// Makes a banquet. The chef serves the cooks out of order, and is sparing with folds.
import random
import ./calendar { Day, Week }
import ./rehearsal { Rehearsal, wishes }
import ./service { Move }
import ./shape { Shape, shapes_from }
import ./towel { Towel }

const day = Day.banquet

// One for each week, for good. Not every rehearsal makes a good banquet, and it takes too long to
// find out on the page. These are the first whose routes take six folds or more and leave five
// faces clean, and on which the hasty player in banquet.tests missed the star 30 times running.
const seeds = [
  2, 9, 38, 63, 73, 79, 88, 92, 101, 108, 112, 127, 128, 143, 159, 160, 161, 162, 163, 165, 168,
  172, 176, 177, 184, 189, 194, 207, 214, 218, 225, 236, 238, 239, 250, 252, 254, 268, 274, 280,
  283, 284, 288, 290, 301, 303, 312, 328, 337, 338, 350, 351,
]

pub fn rehearsal_for(week: Week) -> Rehearsal? {
  claim if result is some(rehearsal) { rehearsal.tickets.size == day.tickets }

  rehearse(seeds[week - 1])
}

// It's none if the chef runs out of towel.
fn rehearse(seed: Int) -> Rehearsal? {
  claim if result is some(rehearsal) { rehearsal.tickets.size == day.tickets }

  var rng = random.new(seed)
  var rehearsal = Rehearsal(day, edit rng)
  for turn in 0..day.tickets {
    number = try rng.choice(rehearsal.service.queue.choices())
    job = rehearsal.tickets[number].job
    wished = wishes(job, day, edit rng)

    // The chef mostly makes do with the folds that are there, unless the pan is hot.
    ideas = ideas_for(rehearsal.service.towel, if job.is_hot or rng.chance(0.3) { 1 } else { 0 })
    (wish, way) = try rehearsal.first_affordable(ideas.shapes, wished, turn)
    rehearsal.write_down(number, wish, ideas.shapes[way.shape], way, ideas.moves[way.shape])
  }

  rehearsal
}

// Some shapes, and the moves that make each.
data Ideas { shapes: List<Shape> = [], moves: List<List<Move>> = [] }

// What can be made by opening any number of folds, and then making up to this many.
fn ideas_for(towel: Towel, new_folds: Int) -> Ideas {
  var ideas = Ideas {}, opened = copy towel, opening = List<Move>()
  loop {
    for shape in shapes_from(opened.lay, min(new_folds, day.most_folds - opened.creases.size)) {
      turning: List<Move> = if shape.recipe.is_turned { [:turn_over] } else { [] }
      ideas.moves.push(opening + turning + shape.recipe.folds.map(fold => Move.fold(fold)))
      ideas.shapes.push(shape)
    }

    opened = opened.unfolded() else return ideas
    opening.push(:unfold)
  }
}
