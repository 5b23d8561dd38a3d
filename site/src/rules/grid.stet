// The grid on the counter that the towel lies on. x grows to the right, and y grows downward.
import json { Json }

pub data Spot { x: Int, y: Int }

// A rectangle of spots. `right` and `bottom` are just outside it.
pub data Area { left: Int, top: Int, right: Int, bottom: Int }
Area is Json

pub fn Area.at(corner: Spot, width: Int, height: Int) -> Area {
  Area { left: corner.x, top: corner.y, right: corner.x + width, bottom: corner.y + height }
}

pub fn Area.width(self) -> Int { @right - @left }

pub fn Area.height(self) -> Int { @bottom - @top }

pub fn Area.has(self, spot: Spot) -> Bool {
  claim result == (0 <= spot.x - @left < @right - @left and 0 <= spot.y - @top < @bottom - @top)

  @left <= spot.x < @right and @top <= spot.y < @bottom
}

pub fn Area.encloses(self, inner: Area) -> Bool {
  @left <= inner.left < inner.right <= @right and @top <= inner.top < inner.bottom <= @bottom
}

// The spots in reading order.
pub fn Area.spots(self) -> List<Spot> {
  var spots = List<Spot>()
  for y in @top..@bottom {
    for x in @left..@right { spots.push(Spot { x, y }) }
  }

  spots
}

pub type Edge = left | right | top | bottom
Edge is Json

// Whether this edge runs up and down, so that a fold carries it sideways.
pub fn Edge.is_upright(self) -> Bool { self is :left | :right }

// A fold lifts `edge`, and everything between it and a grid line, over onto the rest of the towel.
// Line n runs between the spots n - 1 and n.
pub data Fold { edge: Edge, line: Int }
Fold is Json

pub fn Fold.lifts(self, spot: Spot) -> Bool {
  match @edge {
    :left => spot.x < @line
    :right => spot.x >= @line
    :top => spot.y < @line
    :bottom => spot.y >= @line
  }
}

// The spot that's as far from the fold's line, on its other side.
pub fn Fold.mirror(self, spot: Spot) -> Spot {
  if @edge.is_upright() {
    Spot { x: 2 * @line - 1 - spot.x, y: spot.y }
  } else {
    Spot { x: spot.x, y: 2 * @line - 1 - spot.y }
  }
}

// The claims about folding are worded with `lifts` and `mirror`, so this holds those two to
// account.
pub proof fn a_fold_reflects_in_its_line(fold: Fold, spot: Spot) {
  spec image = fold.mirror(spot)

  // The line is halfway between the middles of a spot and its image, counted in half squares.
  claim if fold.edge is :left | :right {
    image.y == spot.y and (2 * spot.x + 1) + (2 * image.x + 1) == 4 * fold.line
  } else {
    image.x == spot.x and (2 * spot.y + 1) + (2 * image.y + 1) == 4 * fold.line
  }

  // Of the two, the one that's lifted is the one nearer the edge that the fold names.
  claim fold.lifts(spot) == match fold.edge {
    :left => spot.x < image.x
    :right => spot.x > image.x
    :top => spot.y < image.y
    :bottom => spot.y > image.y
  }
}

// Whether the fold's line has some of this area on each side.
pub fn Fold.crosses(self, area: Area) -> Bool {
  if @edge.is_upright() { area.left < @line < area.right } else { area.top < @line < area.bottom }
}

// The part of this area that the fold lifts, and the part that stays.
pub fn Fold.split(self, area: Area) -> (Area, Area) {
  match @edge {
    :left => (Area { ..area, right: @line }, Area { ..area, left: @line })
    :right => (Area { ..area, left: @line }, Area { ..area, right: @line })
    :top => (Area { ..area, bottom: @line }, Area { ..area, top: @line })
    :bottom => (Area { ..area, top: @line }, Area { ..area, bottom: @line })
  }
}

// Every fold that crosses this area.
pub fn Area.folds(self) -> List<Fold> {
  var folds = List<Fold>()
  for edge in Edge.all {
    (from, to) = if edge.is_upright() { (@left, @right) } else { (@top, @bottom) }
    for line in from + 1..to { folds.push(Fold { edge, line }) }
  }

  folds
}

// The same fold, as it looks once the towel has been turned over.
pub fn Fold.turned_over(self) -> Fold {
  match @edge {
    :left => Fold { edge: :right, line: -@line }
    :right => Fold { edge: :left, line: -@line }
    :top | :bottom => self
  }
}
