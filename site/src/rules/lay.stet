// How the towel lies: where each of its squares is, and which faces are pressed together.
import ./grid { Area, Fold, Spot }

pub type Span = Int where 1 <= it <= 26  // Columns are named by letters.

// The towel's size when it's flat. Its squares are numbered in reading order.
pub data Cloth { columns: Span, rows: Span }

pub fn Cloth.squares(self) -> Size { @columns * @rows }

// Where a square is while the towel lies flat with its front up.
pub fn Cloth.home(self, square: Size) -> Spot {
  claim 0 <= result.x < @columns and result.y * @columns + result.x == square

  Spot { x: square % @columns, y: square / @columns }
}

pub type Side = front | back

pub fn Side.other(self) -> Side {
  if self == :front { :back } else { :front }
}

// One side of one square.
pub data Face { square: Size, side: Side }

pub fn Cloth.faces(self) -> List<Face> {
  Side.all.flat_map(side => List.filled_by(@squares(), square => Face { square, side }))
}

// A square's name, such as "B3", by its column and row.
pub fn Cloth.square_name(self, square: Size) -> Text {
  home = @home(square)
  "{Char(u8(65 + home.x))}{home.y + 1}"
}

pub fn Cloth.name_of(self, face: Face) -> Text { "{face.side.name} {@square_name(face.square)}" }

// Of the squares on one spot, the one with the highest level is on top. Levels may have gaps.
pub data Place { spot: Spot, level: Int, up: Side }

pub fn Place.is_under(self, other: Place) -> Bool { @spot == other.spot and @level < other.level }

// There's one place for each square.
pub type Lay { pub readonly places: List<Place> }
  claim @places.size > 0
  // The cloth never passes through itself.
  claim every a in 0..@places.size {
    every b in 0..@places.size {
      a == b or @places[a].spot != @places[b].spot or @places[a].level != @places[b].level
    }
  }

// Squares that are neighbors in the cloth lie side by side and the same way up, or else a crease
// joins them, and they lie on one spot and opposite ways up.
pub spec fn Lay.is_untorn(self, cloth: Cloth) -> Bool {
  every a, one in @places {
    every b, other in @places {
      (here, there) = (cloth.home(a), cloth.home(b))
      gap = if one.up == other.up { 1 } else { 0 }
      (across, down) = ((one.spot.x - other.spot.x).abs(), (one.spot.y - other.spot.y).abs())
      (if there.x == here.x + 1 and there.y == here.y { across == gap and down == 0 })
        and if there.x == here.x and there.y == here.y + 1 { across == 0 and down == gap }
    }
  }
}

pub fn Lay.flat(cloth: Cloth) -> Lay {
  claim result.places.size == cloth.squares()
  claim every square, place in result.places {
    place.spot == cloth.home(square) and place.up == :front
  }

  Lay {
    places: List.filled_by(cloth.squares(), i => Place {
      spot: cloth.home(i),
      level: 0,
      up: :front,
    }),
  }
}

pub fn Lay.folded(self, fold: Fold) -> Lay {
  claim result.places.size == @places.size

  claim result.keeps_contacts_of(self)

  // What's lifted lands upside down on the mirrored spot, and the rest stays where it was.
  claim every i, was in @places {
    if fold.lifts(was.spot) {
      result.places[i].spot == fold.mirror(was.spot) and result.places[i].up != was.up
    } else {
      result.places[i] == was
    }
  }

  // It lands on top of whatever stayed, with its own layers in the opposite order.
  claim every a, lifted in @places {
    every b, other in @places {
      if fold.lifts(lifted.spot) {
        (result.places[a].level > result.places[b].level)
          == (not fold.lifts(other.spot) or lifted.level < other.level)
      }
    }
  }

  highest = @places.map(place => place.level).max() else panic("a towel has squares")
  Lay {
    places: @places.map(place => if fold.lifts(place.spot) {
      land(place, fold, highest)
    } else {
      place
    }),
  }
}

// The fold would lift some of the cloth, and leave some.
pub spec fn Lay.is_parted_by(self, fold: Fold) -> Bool {
  (any place in @places { fold.lifts(place.spot) })
    and any place in @places { not fold.lifts(place.spot) }
}

fn land(place: Place, fold: Fold, highest: Int) -> Place {
  Place {
    spot: fold.mirror(place.spot),
    level: 2 * highest + 1 - place.level,
    up: place.up.other(),
  }
}

// The towel turns like a page, about the grid's line 0.
pub fn Lay.turned_over(self) -> Lay {
  claim result.places.size == @places.size

  claim every i, was in @places {
    result.places[i].spot.x == -1 - was.spot.x and result.places[i].spot.y == was.spot.y
  }

  claim result.keeps_contacts_of(self) and @keeps_contacts_of(result)

  // Squares that shared a spot still do, in the opposite order and with their other sides up.
  claim every a, one in @places {
    result.places[a].up != one.up and every b, other in @places {
      result.places[a].is_under(result.places[b]) == other.is_under(one)
    }
  }

  Lay { places: @places.map(turn) }
}

fn turn(place: Place) -> Place {
  spot = Spot { x: -1 - place.spot.x, y: place.spot.y }
  Place { spot, level: -place.level, up: place.up.other() }
}

// The part of the counter that's covered. Every fold takes all the layers, so it's a rectangle.
pub fn Lay.bounds(self) -> Area {
  claim every place in @places { result.has(place.spot) }

  // Cloth reaches each of its four edges.
  claim any place in @places { place.spot.x == result.left }
  claim any place in @places { place.spot.x == result.right - 1 }
  claim any place in @places { place.spot.y == result.top }
  claim any place in @places { place.spot.y == result.bottom - 1 }

  var area = Area.at(@places[0].spot, 1, 1)
  for place in @places {
    area.left = min(area.left, place.spot.x)
    area.top = min(area.top, place.spot.y)
    area.right = max(area.right, place.spot.x + 1)
    area.bottom = max(area.bottom, place.spot.y + 1)
  }

  area
}

pub fn Lay.layers_at(self, spot: Spot) -> Size {
  claim (result == 0) == every place in @places { place.spot != spot }

  @places.count(place => place.spot == spot)
}

pub fn Lay.layers_over(self, square: Size) -> Size {
  require square < @places.size
  claim never panics

  @places.count(other => @places[square].is_under(other))
}

pub fn Lay.is_up(self, face: Face) -> Bool { @places[face.square].up == face.side }

pub fn Lay.is_on_top(self, face: Face) -> Bool { @is_up(face) and @layers_over(face.square) == 0 }

// The faces on a spot from the top down, two for each layer.
pub fn Lay.pile(self, spot: Spot) -> List<Face> {
  var squares = List<Size>()
  for square, place in @places {
    if place.spot == spot { squares.push(square) }
  }

  squares.sort_by(square => -@places[square].level)
  var faces = List<Face>()
  for square in squares {
    side = @places[square].up
    faces.push(Face { square, side })
    faces.push(Face { square, side: side.other() })
  }

  faces
}

// `upper` lies directly on `lower`: it looks down, `lower` looks up, and no cloth is between them.
pub spec fn Lay.rests_on(self, upper: Face, lower: Face) -> Bool {
  upper.square < @places.size
    and lower.square < @places.size
    and @places[lower.square].is_under(@places[upper.square])
    and @places[lower.square].up == lower.side
    and @places[upper.square].up != upper.side
    and every between in @places {
      not (@places[lower.square].is_under(between) and between.is_under(@places[upper.square]))
    }
}

pub spec fn Lay.are_pressed(self, a: Face, b: Face) -> Bool { @rests_on(a, b) or @rests_on(b, a) }

// Faces that were pressed together in the earlier lay still are.
pub spec fn Lay.keeps_contacts_of(self, earlier: Lay) -> Bool {
  every a: Face {
    every b: Face {
      if earlier.are_pressed(a, b) { @are_pressed(a, b) }
    }
  }
}

// The claims about soaking and thickness count layers, and these three say what the counts mean.
pub proof fn the_top_square_has_no_layers_over_it(lay: Lay, square: Size) {
  require square < lay.places.size

  spec here = lay.places[square]
  claim (lay.layers_over(square) == 0)
    == every place in lay.places { place.spot != here.spot or place.level <= here.level }
}

pub proof fn each_square_is_one_layer_deeper(lay: Lay, upper: Face, lower: Face) {
  require lay.rests_on(upper, lower)

  claim lay.layers_over(lower.square) == lay.layers_over(upper.square) + 1

  count_differs_at(
    lay.places,
    upper.square,
    other => lay.places[lower.square].is_under(other),
    other => lay.places[upper.square].is_under(other),
  )
}

pub proof fn a_pile_is_as_thick_as_its_lowest_square_is_deep(lay: Lay, square: Size) {
  require square < lay.places.size
  require every place in lay.places { not place.is_under(lay.places[square]) }

  claim lay.layers_at(lay.places[square].spot) == lay.layers_over(square) + 1
}

// The face that's pressed against this one, or none if this one is on the outside.
pub fn Lay.facing(self, face: Face) -> Face? {
  require face.square < @places.size
  claim every other: Face { (result == other) == @are_pressed(face, other) }

  here = @places[face.square]
  looks_up = here.up == face.side
  var nearest: Size? = none
  for square, place in @places {
    invariant if nearest is some(best) { best < square and is_ahead(here, @places[best], looks_up) }
    invariant every seen in @places[..square] {
      if is_ahead(here, seen, looks_up) {
        nearest is some(best) and not is_ahead(seen, @places[best], looks_up)
      }
    }

    if not is_ahead(here, place, looks_up) { continue }
    if nearest is some(best) and is_ahead(@places[best], place, looks_up) { continue }
    nearest = square
  }

  found = try nearest
  up = @places[found].up
  Face { square: found, side: if looks_up { up.other() } else { up } }
}

fn is_ahead(from: Place, other: Place, looks_up: Bool) -> Bool {
  if looks_up { from.is_under(other) } else { other.is_under(from) }
}
