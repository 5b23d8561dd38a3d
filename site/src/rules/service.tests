import ./grid { Area, Edge, Fold, Spot }
import ./lay { Cloth, Face }
import ./ticket { Ticket }

const cloth = Cloth { columns: 4, rows: 2 }

const tickets = [
  Ticket { job: :ladle, width: 2, height: 1, layers: 1 },
  Ticket { job: :skillet, width: 1, height: 2, layers: 2 },
]

fn patch(x: Int, y: Int, width: Int, height: Int) -> Area { Area.at(Spot { x, y }, width, height) }

const first_wipe = Move.hand_over(patch(0, 0, 2, 1))

test "a cook says what's wrong with a patch" {
  towel = replay(cloth, tickets, [first_wipe]).towel
  expect objection(towel, patch(3, 0, 2, 1), tickets[0]) == :off_the_towel
  expect objection(towel, patch(2, 0, 2, 2), tickets[0]) == :wrong_size
  expect objection(towel, patch(1, 0, 2, 1), tickets[0]) == :stained
  expect objection(towel, patch(3, 0, 1, 2), tickets[1]) == :too_thin
  expect objection(towel, patch(3, 0, 1, 2), tickets[0]) is none
}

test "a hot pan needs its layers under every square of the patch" {
  towel = Towel(cloth).folded(Fold { edge: :right, line: 3 })
  expect objection(towel, patch(1, 0, 2, 1), tickets[1]) == :too_thin
  expect objection(towel, patch(2, 0, 1, 2), tickets[1]) is none
}

test "each cook leaves their own mess, to its own depth, and then the kitchen closes" {
  moves = [first_wipe, :fold(Fold { edge: :right, line: 3 }), :hand_over(patch(2, 0, 1, 2))]
  var service = replay(cloth, tickets, moves)
  expect service.is_over() and count_folds(service.moves) == 1
  expect service.towel.marks(Face { square: 1, side: :back }).map(mark => mark.stain.mess)
    == [:tomato]
  expect service.towel.marks(Face { square: 7, side: :back }).map(mark => mark.stain.ticket) == [1]
  expect service.towel.clean_faces() == 10
  expect not service.play(:unfold)
  expect service.rewound(1).towel.clean_faces() == 12
}

test "a replay stops at the first move that isn't allowed" (line: Int, area: Area) {
  expect replay(cloth, tickets, [first_wipe, first_wipe, :turn_over]).moves == [first_wipe]
  expect replay(cloth, tickets, [:unfold, first_wipe]).moves.is_empty()
  expect replay(cloth, tickets, [:fold(Fold { edge: :left, line })]).moves.is_empty()
    == not (1 <= line <= 3)
  expect replay(cloth, tickets, [first_wipe, :hand_over(area)]).served == 1
}

// The claims say nothing of a call that panics, so this goes as deep as a player can.
test "the largest towel folds a line at a time down to one square, and opens out again" {
  sunday = Cloth { columns: 6, rows: 5 }
  var service = Service(sunday, tickets)
  for edge in [each(Edge.left, Edge.right), each(Edge.top, Edge.bottom)] {
    while service.towel.lay.bounds().folds().first_where(fold => fold.edge == edge) is some(fold) {
      expect service.play(:fold(fold))
      expect service.play(:turn_over) and service.play(:turn_over)
    }
  }

  expect service.towel.lay.bounds().spots().map(spot => service.towel.lay.layers_at(spot)) == [30]
  expect count_folds(service.moves) == 9
  for _ in 0..9 { expect service.play(:unfold) }

  expect not service.play(:unfold)
  expect service.towel == Towel(sunday)
}
