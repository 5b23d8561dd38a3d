import ./grid { Area, Edge, Fold, Spot }

const strip = Cloth { columns: 4, rows: 1 }

// Writes a pile from the top down, as in "0b 0f 1f 1b".
fn spelled(lay: Lay, x: Int, y: Int = 0) -> Text {
  lay.pile(Spot { x, y }).map(face => "{face.square}{face.side.name.first_bytes(1)}").join(" ")
}

test "a flap lands upside down on the squares beside the crease" {
  lay = Lay.flat(strip).folded(Fold { edge: :left, line: 1 })
  expect lay.bounds() == Area { left: 1, top: 0, right: 4, bottom: 1 }
  expect spelled(lay, 1) == "0b 0f 1f 1b"
  expect spelled(lay, 2) == "2f 2b"
}

test "a flap that's longer than the rest hangs over the far edge" {
  lay = Lay.flat(strip).folded(Fold { edge: :right, line: 1 })
  expect lay.bounds() == Area { left: -2, top: 0, right: 1, bottom: 1 }
  expect [spelled(lay, -2), spelled(lay, -1), spelled(lay, 0)] == ["3b 3f", "2b 2f", "1b 1f 0f 0b"]
}

test "a second fold takes every layer, and reverses them" {
  half = Lay.flat(Cloth { columns: 2, rows: 2 }).folded(Fold { edge: :left, line: 1 })
  quarter = half.folded(Fold { edge: :top, line: 1 })
  expect spelled(quarter, 1, y: 1) == "1b 1f 0f 0b 2b 2f 3f 3b"
  expect spelled(quarter.turned_over(), -2, y: 1) == "3b 3f 2f 2b 0b 0f 1f 1b"
  expect quarter.layers_at(Spot { x: 1, y: 1 }) == 4
  expect [0, 1, 2, 3].map(square => quarter.layers_over(Size(square))) == [1, 0, 2, 3]
}

type Step = turn | bend(u8)

test "however it's folded, the towel is an untorn rectangle of piles" (steps: List<Step>) {
  cloth = Cloth { columns: 5, rows: 4 }
  var lay = Lay.flat(cloth)
  for step in steps {
    folds = lay.bounds().folds()
    match step {
      :bend(choice) if folds.size > 0 => lay = lay.folded(folds[choice % folds.size])
      else => lay = lay.turned_over()
    }
  }

  for square in 1..cloth.squares() {
    (a, b) = (lay.places[square - 1], lay.places[square])
    if cloth.home(square).x == 0 { continue }

    // Neighbors lie side by side the same way up, or else a crease joins them on one spot.
    expect a.spot.y == b.spot.y
      and (a.spot.x - b.spot.x).abs() == (if a.up == b.up { 1 } else { 0 })
  }

  for spot in lay.bounds().spots() {
    pile = lay.pile(spot)
    expect pile.size >= 2
    expect lay.facing(pile[0]) is none and lay.facing(pile[pile.size - 1]) is none
    for i in 1..pile.size - 1 by 2 {
      expect lay.facing(pile[i]) == pile[i + 1] and lay.facing(pile[i + 1]) == pile[i]
    }
  }
}
