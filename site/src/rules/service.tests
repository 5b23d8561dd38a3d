import ../words
import ./grid { Area, Edge, Fold, Spot }
import ./lay { Cloth, Face }
import ./ticket { Job, Ticket }

const cloth = Cloth { columns: 4, rows: 2 }

const tickets = [
  Ticket { job: :ladle, width: 2, height: 1, layers: 1 },
  Ticket { job: :skillet, width: 1, height: 2, layers: 2 },
]

fn patch(x: Int, y: Int, width: Int, height: Int) -> Area { Area.at(Spot { x, y }, width, height) }

const first_wipe = Move.hand_over(patch(0, 0, 2, 1))

test "a cook says what's wrong with a patch" {
  towel = replay(:evening, cloth, tickets, [first_wipe]).towel
  expect objection(towel, patch(3, 0, 2, 1), tickets[0]) == :off_the_towel
  expect objection(towel, patch(2, 0, 2, 2), tickets[0]) == :wrong_size
  expect objection(towel, patch(1, 0, 2, 1), tickets[0]) == :stained
  expect objection(towel, patch(3, 0, 1, 2), tickets[1]) == :too_thin
  expect objection(towel, patch(3, 0, 1, 2), tickets[0]) is none
}

test "a hot pan needs its layers under every square of the patch" {
  towel = Towel(cloth).folded(Fold { edge: :right, line: 3 })
  expect objection(towel, patch(1, 0, 2, 1), tickets[1]) == :too_thin
  expect objection(towel, patch(2, 0, 1, 2), tickets[1]) is none
}

test "each cook leaves their own mess, to its own depth, and then the kitchen closes" {
  moves = [first_wipe, :fold(Fold { edge: :right, line: 3 }), :hand_over(patch(2, 0, 1, 2))]
  var service = replay(:evening, cloth, tickets, moves)
  expect service.is_over() and count_folds(service.moves) == 1
  expect service.towel.marks(Face { square: 1, side: :back }).map(mark => mark.stain.mess)
    == [:tomato]
  expect service.towel.marks(Face { square: 7, side: :back }).map(mark => mark.stain.ticket) == [1]
  expect service.towel.clean_faces() == 10
  expect not service.play(:unfold)
  expect service.rewound(1).towel.clean_faces() == 12
}

test "a replay stops at the first move that isn't allowed" (line: Int, area: Area) {
  expect replay(:evening, cloth, tickets, [first_wipe, first_wipe, :turn_over]).moves
    == [first_wipe]
  expect replay(:evening, cloth, tickets, [:unfold, first_wipe]).moves.is_empty()
  expect replay(:evening, cloth, tickets, [:fold(Fold { edge: :left, line })]).moves.is_empty()
    == not (1 <= line <= 3)
  expect replay(:evening, cloth, tickets, [first_wipe, :hand_over(area)]).served == 1
}

// The claims say nothing of a call that panics, so this goes as deep as a player can.
test "the largest towel folds a line at a time down to one square, and opens out again" {
  sunday = Cloth { columns: 6, rows: 5 }
  var service = Service(:evening, sunday, tickets)
  for edge in [each(Edge.left, Edge.right), each(Edge.top, Edge.bottom)] {
    while service.towel.lay.bounds().folds().first_where(fold => fold.edge == edge) is some(fold) {
      expect service.play(:fold(fold))
      expect service.play(:turn_over) and service.play(:turn_over)
    }
  }

  expect service.towel.lay.bounds().spots().map(spot => service.towel.lay.layers_at(spot)) == [30]
  expect count_folds(service.moves) == 9
  for _ in 0..9 { expect service.play(:unfold) }

  expect not service.play(:unfold)
  expect service.towel == Towel(sunday)
}

// A banquet that's small enough to work out by hand: every patch is 2 × 1, and the tickets go round
// from Odile to Bashir to Wen. Here they go by the numbers that are shown, from 1.
const banquet = Service(
  :banquet,
  Cloth { columns: 6, rows: 5 },
  [
    Job.rim,
    :board,
    :coulis,
    :rim,
    :board,
    :dusting,
    :ladle,
    :tin,
    :coulis,
    :rim,
    :skillet,
    :dusting,
  ].map(job => Ticket { job, width: 2, height: 1, layers: if job.is_hot { 2 } else { 1 } }),
)

// Hands over the square with this name and the one below it.
fn serving(number: Size, corner: Str) -> Move {
  :serve(number - 1, patch(Int(corner[0] - 'A'), Int(corner[1] - '1'), 1, 2))
}

fn fold_left(columns: Int) -> Move { :fold(Fold { edge: :left, line: columns }) }

fn Service.then(self, moves: [Move]) -> Service {
  var next = copy self
  for move in moves { expect next.play(move) }

  next
}

fn Service.in_turn(self) -> List<Int> { @queue.choices().map(ticket => Int(ticket) + 1) }

// The faces that have this ticket's stain, and whether it's wet there.
fn Service.reach(self, number: Size) -> Text {
  @towel.cloth.faces()
    .flat_map(face => {
      @towel.marks(face).filter(mark => mark.stain.ticket == number - 1).map(mark => {
        "{@towel.cloth.square_name(face.square)}{if @towel.is_wet(mark.stain) { "" } else { " dry" }}"
      })
    })
    .join(", ")
}

fn Service.forecast(self, move: Move) -> List<Text> {
  @spoiled_by(move).map(face => @towel.cloth.name_of(face))
}

test "at a banquet, each cook's lowest ticket is waiting" {
  expect banquet.in_turn() == [1, 2, 3] and banquet.towel_after(serving(4, "A1")) is none
  served = banquet.then([serving(3, "A1")])
  expect served.towel.marks(Face { square: 0, side: :front }).map(words.story_of)
    == ["blueberry from ticket 3, wiped on"]
  expect served.in_turn() == [1, 2, 6]
}

test "sauce dries once two more tickets have been served" {
  two = banquet.then([serving(1, "A1"), serving(3, "B1")])
  expect two.forecast(fold_left(3)) == ["front E1", "front F1", "front E2", "front F2"]
  three = two.then([serving(6, "C1")])
  expect three.forecast(fold_left(3)) == ["front E1", "front E2"]
  folded = three.then([fold_left(3)])
  expect folded.reach(1) == "A1 dry, A2 dry" and folded.reach(3) == "B1, E1, B2, E2"
  expect folded.towel.clean_faces() == 52 and folded.in_turn() == [2]
}

test "a cook who has waited three comes first, unless they have no ticket left" {
  var service = banquet.then([serving(1, "A1"), serving(4, "B1"), serving(7, "C1")])
  expect service.in_turn() == [2, 3] and not service.play(serving(10, "D1"))
  expect service.play(serving(3, "D1")) and service.in_turn() == [2]
  expect service.play(serving(2, "E1")) and service.in_turn() == [5, 6, 10]
  service = service.then([serving(10, "F1"), serving(6, "A3"), serving(5, "B3"), serving(9, "C3")])
  expect service.queue.wait_of(:odile) == 3 and service.in_turn() == [8, 12]
  expect service.towel.clean_faces() == 36
}

test "a print dries with its ticket and is still a stain, and Undo makes both wet again" {
  dried =
    banquet.then([serving(1, "A1"), fold_left(1), :unfold, serving(3, "A4"), serving(4, "C1")])
  expect dried.reach(1) == "A1 dry, B1 dry, A2 dry, B2 dry"
  expect objection(dried.towel, patch(1, 0, 1, 2), dried.queue.tickets[1]) == :stained
  expect dried.in_turn() == [2] and dried.towel_after(serving(2, "B1")) is none
  folded = dried.then([fold_left(3)])
  expect folded.reach(1) == dried.reach(1) and folded.towel.clean_faces() == 48
  expect folded.reach(4) == "C1, D1, C2, D2" and folded.reach(3) == "A4, F4, A5, F5"

  undone = folded.rewound(folded.moves.size - 2)
  expect undone.queue.waiting(:odile) == 3 and undone.queue.wait_of(:bashir) == 2
  again = undone.then([fold_left(3)])
  expect again.reach(1) == "A1, B1, E1, F1, A2, B2, E2, F2" and again.reach(3) == "A4, F4, A5, F5"
  expect again.reach(4) == "" and again.towel.clean_faces() == 48
}

test "a banquet's hand-over has to name its ticket, and an evening's can't" {
  expect banquet.towel_after(first_wipe) is none
  expect replay(:evening, cloth, tickets, [serving(1, "A1")]).moves.is_empty()
}
