import ./grid { Area, Spot }
import ./lay { Cloth }
import ./queue { Rules }
import ./service { Move, Service, count_folds, objection }
import ./shape { shapes_of }
import ./ticket { Job, Ticket }

const cloth = Cloth { columns: 4, rows: 3 }
const shapes = shapes_of(cloth, 2)

test "a strip of three squares can be made into 2 flat shapes and 8 with one fold" {
  expect shapes_of(Cloth { columns: 3, rows: 1 }, 0).size == 2
  expect shapes_of(Cloth { columns: 3, rows: 1 }, 1).size == 10
}

test "a towel that's already in shape needs no moves" (choice: u16) {
  recipe = shapes[choice % shapes.size].recipe
  var service = Service(:evening, cloth, [Ticket { job: :rim, width: 1, height: 1, layers: 1 }])
  for move in recipe.moves_from(service.towel) { expect service.play(move) }

  expect recipe.moves_from(service.towel).is_empty()
  expect recipe.moves_from(service.towel.turned_over()) == [:turn_over]
}

test "the sketch agrees with the real towel" (rules: Rules, turns: List<(Job, u16, u8)>) {
  tickets = turns.map(((job, _, _)) => Ticket {
    job,
    width: 2,
    height: 1,
    layers: if job.is_hot { 2 } else { 1 },
  })

  var service = Service(rules, cloth, tickets)
  for (_, shape_choice, patch_choice) in turns {
    choices = service.queue.choices()
    number = choices[shape_choice % choices.size]
    ticket = tickets[number]
    shape = shapes[shape_choice % shapes.size]
    sketch = Sketch.of(service)
    for move in shape.recipe.moves_from(service.towel) { expect service.play(move) }

    expect Sketch.of(service) == sketch.pressed(shape)
    patches = sketch.patches(shape, ticket)
    for corner in shape.bounds.spots() {
      for patch in [Area.at(corner, 2, 1), Area.at(corner, 1, 2)] {
        expect patches.has(patch) == (objection(service.towel, patch, ticket) is none)
      }
    }

    if patches.is_empty() { continue }
    patch = patches[patch_choice % patches.size]
    expect service.play(service.offer(number, patch))
    expect Sketch.of(service) == sketch.pressed(shape).wiped(shape, patch, ticket.job)
  }
}
