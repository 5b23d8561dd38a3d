// What both generators use. The head chef goes through dinner first with a fresh towel, and each
// ticket is written down from the patch that the chef's folds have just brought to the top.
import random { Rng }
import ./calendar { Day }
import ./service { Move, Service, replay }
import ./shape { Shape }
import ./sketch { Sketch, Way }
import ./ticket { Cook, Job, Ticket }

// Each ticket has its job from the start, and gets its size and layers as it's served. `service` is
// the route so far on the real towel, and `sketch` is the same for searching.
pub type Rehearsal {
  day: Day,
  pub readonly tickets: List<Ticket>,
  pub readonly route: List<Move>,
  pub readonly service: Service,
  sketch: Sketch,
}

pub fn Rehearsal.new(day: Day, edit rng: Rng) -> Rehearsal {
  claim result.tickets.size == day.tickets

  tickets = deal_jobs(day, edit rng).map(job => Ticket { job, width: 1, height: 1, layers: 1 })
  service = Service(day.rules(), day.cloth(), tickets)
  Rehearsal { day, tickets, route: [], service, sketch: Sketch.fresh(day.rules(), day.cloth()) }
}

// The cooks take turns, in any order. Dinner opens with a wet spill, so that there's something
// to fold around, and then every other ticket is a hot pan.
fn deal_jobs(day: Day, edit rng: Rng) -> List<Job> {
  claim result.size == day.tickets

  var cooks: List<Cook> = Cook.all, jobs = List<Job>()
  rng.shuffle(edit cooks)
  for index in 0..day.tickets {
    cook = cooks[index % cooks.size]
    suitable = Job.all.filter(job => {
      job.cook == cook and job.is_hot == (index % 2 == 1) and (index > 0 or job.mess.is_wet)
    })

    fresh = suitable.filter(job => not jobs.has(job))
    jobs.push(
      rng.choice(fresh) else rng.choice(suitable) else panic("every cook has each kind of job")
    )
  }

  jobs
}

const patch_sizes = [(2, 1), (3, 1), (2, 2), (4, 1), (3, 2)]

// What the chef might try to offer for this job, with the more demanding tending to come first.
pub fn wishes(job: Job, day: Day, edit rng: Rng) -> List<Ticket> {
  (thinnest, thickest) = if job.is_hot { (2, 2 * day.most_folds) } else { (1, 1) }
  var ranked = List<(Int, Ticket)>()
  for (width, height) in patch_sizes {
    for layers in thinnest..=thickest {
      demand = 3 * width * height + 2 * height + 2 * layers
      ranked.push((demand + rng.below(14), Ticket { job, width, height, layers }))
    }
  }

  ranked.sorted_by(((rank, _)) => -rank).map(((_, ticket)) => ticket)
}

// The first wish that one of these shapes can serve without spoiling too much for this turn.
pub fn Rehearsal.first_affordable(
  self,
  shapes: [Shape],
  wishes: [Ticket],
  turn: Int,
) -> (Ticket, Way)? {
  // A patch that takes some folding to find makes a better ticket than one on the flat towel.
  flat = shapes.filter(shape => shape.recipe.folds.is_empty())
  allowance = allowance_for(@day, turn)
  for wish in wishes.sorted_by(wish => @sketch.can_serve(flat, wish)) {
    ways = @sketch.ways(shapes, wish)
    way = ways.min_by(way => way.cost(shapes)) else continue
    if way.after.damage() <= allowance { return (wish, way) }
  }

  none
}

// The most damage that the chef will have done after this turn.
fn allowance_for(day: Day, turn: Int) -> Int {
  Sketch.ruined(day.cloth()) * day.percent_used * (turn + 2) / (100 * (day.tickets + 1))
}

// Writes a ticket down from the patch that the chef found, and serves it. The `folding` moves bring
// the towel into that shape. A hot pan asks for all the layers that the patch has.
pub fn Rehearsal.write_down(
  edit self,
  number: Size,
  wish: Ticket,
  shape: Shape,
  way: Way,
  folding: [Move],
) {
  claim @tickets.size == old @tickets.size

  layers = if wish.job.is_hot { shape.layers_under(way.patch) } else { 1 }
  @tickets[number] = Ticket { ..wish, layers }
  @route += folding + [@service.offer(number, way.patch)]
  @service = replay(@day.rules(), @day.cloth(), @tickets, @route)
  @sketch = way.after
}
