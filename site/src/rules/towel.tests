import ./grid { Area, Edge, Fold, Spot }
import ./lay { Cloth, Face, Side }
import ./ticket { Mess }

const strip = Cloth { columns: 4, rows: 1 }

fn dab(towel: Towel, x: Int, mess: Mess, soak: Int = 0) -> Towel {
  towel.wiped(Wipe { ticket: 0, mess, patch: Area.at(Spot { x, y: 0 }, 1, 1), soak })
}

// Lists every mark, as in "0f tomato wiped".
fn record(towel: Towel) -> List<Text> {
  towel.cloth.faces().flat_map(face => towel.marks(face).map(mark => {
    "{face.square}{face.side.name.first_bytes(1)} {mark.stain.mess.name} {mark.cause.name}"
  }))
}

test "a wet stain prints on the face that's folded against it, and a dry one doesn't" {
  towel = dab(dab(Towel(strip), 0, :tomato), 1, :scorch).folded(Fold { edge: :left, line: 2 })
  expect record(towel) == ["0f tomato wiped", "1f scorch wiped", "3f tomato printed"]
}

test "a stain that's folded to the outside prints on nothing" {
  towel = dab(Towel(strip), 0, :tomato).turned_over().folded(Fold { edge: :left, line: -2 })
  expect record(towel) == ["0f tomato wiped"]
}

test "a print prints again, but no face takes the same stain twice" {
  var towel = dab(Towel(strip), 0, :pesto)
  for line in [1, 1, 2] {
    towel = towel.folded(Fold { edge: :left, line }).unfolded() else panic("it's folded")
  }

  expect record(towel)
    == ["0f pesto wiped", "1f pesto printed", "2f pesto printed", "3f pesto printed"]
}

test "sauce that has dried stays where it is, prints and all, and another ticket's still spreads" {
  printed = dab(Towel(strip), 0, :pesto).folded(Fold { edge: :left, line: 1 }).laid_flat()
  wine = Wipe { ticket: 1, mess: :wine, patch: Area.at(Spot { x: 3, y: 0 }, 1, 1), soak: 0 }
  expect record(printed.wiped(wine).with_dried(0).folded(Fold { edge: :left, line: 2 }))
    == ["0f pesto wiped", "0f wine printed", "1f pesto printed", "3f wine wiped"]
}

test "sauce soaks through its stated layers, and prints on the next" {
  thick = Towel(strip).folded(Fold { edge: :left, line: 2 }).folded(Fold { edge: :left, line: 3 })
  expect record(dab(thick, 3, :pesto)) == ["2b pesto wiped"]
  expect record(dab(thick, 3, :tomato, soak: 1))
    == ["1f tomato printed", "2f tomato soaked", "2b tomato wiped"]
  expect record(dab(thick, 3, :wine, soak: 2))
    == ["1f wine soaked", "2f wine soaked", "0b wine printed", "1b wine soaked", "2b wine wiped"]
  expect record(dab(Towel(strip), 3, :wine, soak: 2)) == ["3f wine wiped", "3b wine soaked"]
}

test "a fold can be opened from underneath" {
  turned = Towel(strip).folded(Fold { edge: :left, line: 1 }).turned_over()
  expect turned.unfolded()?.lay == Towel(strip).turned_over().lay
  expect turned.creases.map(crease => crease.is_under) == [true]
  expect turned.turned_over().creases.map(crease => crease.is_under) == [false]
  expect Towel(strip).unfolded() is none
}

// A slow, plain towel: a pile of faces on each spot, which it picks up and stacks as hands would.
data Model {
  piles: Map<Spot, List<Face>>,
  earlier: List<Map<Spot, List<Face>>>,
  stains: Map<Face, Set<Int>>,
}

fn turned(piles: Map<Spot, List<Face>>) -> Map<Spot, List<Face>> {
  Map.of(piles.keys(), spot => (Spot { x: -1 - spot.x, y: spot.y }, piles[spot].reversed()))
}

fn Model.fold(edit self, fold: Fold) {
  before = copy @piles
  @earlier.push(before)
  for spot, pile in before {
    if not fold.lifts(spot) { continue }
    _ = @piles.swap_remove(spot)
    @piles[fold.mirror(spot)] = pile.reversed() + (before.get(fold.mirror(spot)) else [])
  }
}

fn Model.wipe(edit self, spot: Spot, ticket: Int, soak: Int) {
  for depth, face in @piles[spot] {
    if depth < max(1, 2 * soak) { @stains[face].add(ticket) }
  }
}

// Even tickets are wet.
fn Model.press(edit self) {
  for _, pile in @piles {
    for i in 1..pile.size - 1 by 2 {
      for (from, to) in [(pile[i], pile[i + 1]), (pile[i + 1], pile[i])] {
        for ticket in copy @stains[from] {
          if ticket % 2 == 0 { @stains[to].add(ticket) }
        }
      }
    }
  }
}

type Step = turn | open | bend(u8) | spill(u8, u8)

test "the stains match those of a plain model that presses after every step" (steps: List<Step>) {
  cloth = Cloth { columns: 4, rows: 3 }
  var towel = Towel(cloth)
  var model = Model {
    piles: Map.of(towel.lay.bounds().spots(), spot => (spot, towel.lay.pile(spot))),
    earlier: [],
    stains: Map.of(cloth.faces(), face => (face, Set<Int>())),
  }

  for ticket, step in steps {
    (folds, spots) = (towel.lay.bounds().folds(), towel.lay.bounds().spots())
    match step {
      :turn => {
        towel = towel.turned_over()
        model = Model { ..model, piles: turned(model.piles), earlier: model.earlier.map(turned) }
      }
      :open => {
        towel = towel.unfolded() else continue
        model.piles = model.earlier.pop() else panic("the model is flat")
      }
      :bend(choice) => {
        if folds.is_empty() { continue }
        towel = towel.folded(folds[choice % folds.size])
        model.fold(folds[choice % folds.size])
      }
      :spill(choice, depth) => {
        (spot, soak) = (spots[choice % spots.size], Int(depth % 3))
        mess: Mess = if ticket % 2 == 0 { :tomato } else { :cocoa }
        towel = towel.wiped(Wipe { ticket, mess, patch: Area.at(spot, 1, 1), soak })
        model.wipe(spot, ticket, soak)
      }
    }

    model.press()
  }

  for face in cloth.faces() {
    expect Set.of(towel.marks(face).map(mark => Int(mark.stain.ticket))) == model.stains[face]
  }
}
