// Makes a banquet. As on an evening, each ticket is written down from a patch that the chef has
// just brought to the top. But this chef serves the cooks out of order, and is sparing with folds.
import random { Rng }
import ./calendar { Day, Week }
import ./puzzle { Rehearsal, allowance_for, deal_jobs, first_affordable, wishes }
import ./queue { Queue }
import ./service { Move, replay }
import ./shape { Shape, shapes_from }
import ./sketch { Sketch }
import ./ticket { Ticket }
import ./towel { Towel }

const day = Day.banquet

// One for each week, for good. Not every rehearsal makes a good banquet, and it takes too long to
// find out on the page. These are the first whose routes take six folds or more and leave five
// faces clean, and on which the hasty player in banquet.tests missed the star 30 times running.
const seeds = [
  2, 9, 38, 63, 73, 79, 88, 92, 101, 108, 112, 127, 128, 143, 159, 160, 161, 162, 163, 165, 168,
  172, 176, 177, 184, 189, 194, 207, 214, 218, 225, 236, 238, 239, 250, 252, 254, 268, 274, 280,
  283, 284, 288, 290, 301, 303, 312, 328, 337, 338, 350, 351,
]

pub fn rehearsal_for(week: Week) -> Rehearsal? {
  claim if result is some(rehearsal) { rehearsal.tickets.size == day.tickets }

  rehearse(seeds[week - 1])
}

// It's none if the chef runs out of towel.
fn rehearse(seed: Int) -> Rehearsal? {
  claim if result is some(rehearsal) { rehearsal.tickets.size == day.tickets }

  var rng = random.new(seed)

  // The sizes are filled in as each ticket is served.
  blanks = deal_jobs(day, edit rng).map(job => Ticket { job, width: 1, height: 1, layers: 1 })
  var rehearsal = Rehearsal { towel: Towel(day.cloth()), tickets: blanks }
  var queue = Queue(:banquet, blanks), sketch = Sketch.fresh(:banquet, day.cloth())
  for turn in 0..day.tickets {
    number = try rng.choice(queue.choices())
    job = blanks[number].job
    wished = wishes(job, day, edit rng)

    // The chef mostly makes do with the folds that are there, unless the pan is hot.
    ideas = ideas_for(rehearsal.towel, if job.is_hot or rng.chance(0.3) { 1 } else { 0 })
    (wish, way) = try first_affordable(sketch, ideas.shapes, wished, allowance_for(day, turn))
    layers = if job.is_hot { ideas.shapes[way.shape].layers_under(way.patch) } else { 1 }
    rehearsal.tickets[number] = Ticket { ..wish, layers }
    rehearsal.route += ideas.moves[way.shape] + [:serve(number, way.patch)]
    rehearsal.towel = replay(:banquet, day.cloth(), rehearsal.tickets, rehearsal.route).towel
    queue = queue.after(number)
    sketch = way.after
  }

  rehearsal
}

// Some shapes, and the moves that make each.
data Ideas { shapes: List<Shape> = [], moves: List<List<Move>> = [] }

// What can be made by opening any number of folds, and then making up to this many.
fn ideas_for(towel: Towel, new_folds: Int) -> Ideas {
  var ideas = Ideas {}, opened = copy towel, opening = List<Move>()
  loop {
    for shape in shapes_from(opened.lay, min(new_folds, day.most_folds - opened.creases.size)) {
      turning: List<Move> = if shape.recipe.is_turned { [:turn_over] } else { [] }
      ideas.moves.push(opening + turning + shape.recipe.folds.map(fold => Move.fold(fold)))
      ideas.shapes.push(shape)
    }

    opened = opened.unfolded() else return ideas
    opening.push(:unfold)
  }
}
