// Makes an evening. The head chef goes through dinner first with a fresh towel, and each ticket is
// written down from the patch that the chef's folds have just brought to the top.
import random { Rng }
import ./banquet
import ./calendar { Day, PuzzleNumber, day_of, week_of }
import ./lay { Cloth }
import ./service { Move, Service, count_folds, replay }
import ./shape { Shape, shapes_of }
import ./sketch { Sketch, Way }
import ./ticket { Cook, Job, Ticket }
import ./towel { Towel }

// An evening or a banquet.
pub type Puzzle {
  pub readonly number: PuzzleNumber,
  pub readonly cloth: Cloth,
  pub readonly tickets: List<Ticket>,
  pub readonly route: List<Move>,
}
  claim @cloth == day_of(@number).cloth() and @tickets.size == day_of(@number).tickets
  // The chef's route satisfies every ticket, under the same rules that the player has.
  claim replay(day_of(@number).rules(), @cloth, @tickets, @route).served == @tickets.size

// The number of folds that the chef needed.
pub fn Puzzle.par(self) -> Size { count_folds(@route) }

// The game that these moves make, as far as the rules let them be played.
pub fn Puzzle.after(self, moves: [Move]) -> Service {
  replay(day_of(@number).rules(), @cloth, @tickets, moves)
}

const most_rehearsals = 200

// The same number always gives the same puzzle.
pub fn Puzzle.new(number: PuzzleNumber) -> Puzzle {
  claim result.number == number

  day = day_of(number)
  cloth = day.cloth()
  found = if day == :banquet {
    banquet.rehearsal_for(week_of(number))
  } else {
    hard_rehearsal(day, number)
  }

  Rehearsal { tickets, route, .. } = found else panic("the chef couldn't get through this puzzle")
  if replay(day.rules(), cloth, tickets, route).served != tickets.size {
    panic("the chef's route was refused")
  }

  Puzzle { number, cloth, tickets, route }
}

fn hard_rehearsal(day: Day, seed: Int) -> Rehearsal? {
  claim if result is some(rehearsal) { rehearsal.tickets.size == day.tickets }

  shapes = shapes_of(day.cloth(), day.most_folds)
  var rng = random.new(seed)
  for _ in 0..most_rehearsals {
    rehearsal = rehearse(day, shapes, edit rng) else continue
    if not is_too_easy(day.cloth(), shapes, rehearsal.tickets) { return rehearsal }
  }

  none
}

pub data Rehearsal { towel: Towel, tickets: List<Ticket> = [], route: List<Move> = [] }

// It's none if the chef runs out of towel.
fn rehearse(day: Day, shapes: [Shape], edit rng: Rng) -> Rehearsal? {
  claim if result is some(rehearsal) { rehearsal.tickets.size == day.tickets }

  var rehearsal = Rehearsal { towel: Towel(day.cloth()) }
  var sketch = Sketch.fresh(:evening, day.cloth())
  for index, job in deal_jobs(day, edit rng) {
    ideas = think_of(shapes, edit rng)
    (wish, way) =
      try first_affordable(sketch, ideas, wishes(job, day, edit rng), allowance_for(day, index))
    shape = ideas[way.shape]
    layers = if job.is_hot { shape.layers_under(way.patch) } else { 1 }
    rehearsal.tickets.push(Ticket { ..wish, layers })
    rehearsal.route += shape.recipe.moves_from(rehearsal.towel) + [:hand_over(way.patch)]
    rehearsal.towel = replay(:evening, day.cloth(), rehearsal.tickets, rehearsal.route).towel
    sketch = way.after
  }

  rehearsal
}

// The most damage that the chef will have done after this turn.
pub fn allowance_for(day: Day, turn: Int) -> Int {
  Sketch.ruined(day.cloth()) * day.percent_used * (turn + 2) / (100 * (day.tickets + 1))
}

// The cooks take turns, in any order. The evening opens with a wet spill, so that there's something
// to fold around, and then every other ticket is a hot pan.
pub fn deal_jobs(day: Day, edit rng: Rng) -> List<Job> {
  claim result.size == day.tickets

  var cooks: List<Cook> = Cook.all, jobs = List<Job>()
  rng.shuffle(edit cooks)
  for index in 0..day.tickets {
    cook = cooks[index % cooks.size]
    suitable = Job.all.filter(job => {
      job.cook == cook and job.is_hot == (index % 2 == 1) and (index > 0 or job.mess.is_wet)
    })

    fresh = suitable.filter(job => not jobs.has(job))
    jobs.push(
      rng.choice(fresh) else rng.choice(suitable) else panic("every cook has each kind of job")
    )
  }

  jobs
}

// The chef thinks of the simple shapes and a few of the rest, so a player can sometimes do better.
fn think_of(shapes: [Shape], edit rng: Rng) -> List<Shape> {
  simple = shapes.partition_point(shape => shape.recipe.folds.size <= 1)
  shapes[..simple] + rng.sample(shapes[simple..], 150)
}

const patch_sizes = [(2, 1), (3, 1), (2, 2), (4, 1), (3, 2)]

// What the chef might try to offer for this job, with the more demanding tending to come first.
pub fn wishes(job: Job, day: Day, edit rng: Rng) -> List<Ticket> {
  (thinnest, thickest) = if job.is_hot { (2, 2 * day.most_folds) } else { (1, 1) }
  var ranked = List<(Int, Ticket)>()
  for (width, height) in patch_sizes {
    for layers in thinnest..=thickest {
      demand = 3 * width * height + 2 * height + 2 * layers
      ranked.push((demand + rng.below(14), Ticket { job, width, height, layers }))
    }
  }

  ranked.sorted_by(((rank, _)) => -rank).map(((_, ticket)) => ticket)
}

pub fn first_affordable(
  sketch: Sketch,
  shapes: [Shape],
  wishes: [Ticket],
  allowance: Int,
) -> (Ticket, Way)? {
  // A patch that takes some folding to find makes a better ticket than one on the flat towel.
  flat = shapes.filter(shape => shape.recipe.folds.is_empty())
  for wish in wishes.sorted_by(wish => sketch.can_serve(flat, wish)) {
    ways = sketch.ways(shapes, wish)
    way = ways.min_by(way => way.cost(shapes)) else continue
    if way.after.damage() <= allowance { return (wish, way) }
  }

  none
}

// Whether someone would get through by taking the first patch of the simplest shape every time.
fn is_too_easy(cloth: Cloth, shapes: [Shape], tickets: [Ticket]) -> Bool {
  var sketch = Sketch.fresh(:evening, cloth)
  for ticket in tickets {
    shape =
      shapes.first_where(shape => not sketch.patches(shape, ticket).is_empty()) else return false
    sketch = sketch.pressed(shape).wiped(shape, sketch.patches(shape, ticket)[0], ticket.job)
  }

  true
}
