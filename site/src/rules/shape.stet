// The shapes that a towel can be folded into, laid out so that a search can try thousands of them.
//
// Opening a fold never stains anything, and a further fold keeps every earlier contact. So what a
// shape costs doesn't depend on how it's reached, and a search only has to choose one per ticket.
import ./grid { Area, Fold, Spot }
import ./lay { Cloth, Face, Lay }
import ./service { Move }
import ./towel { Towel }

// How to make a shape from the way that the towel lay at the start.
pub data Recipe { is_turned: Bool, folds: List<Fold> }

// `piles` are in reading order, and list face numbers from the top down.
pub data Shape { recipe: Recipe, bounds: Area, piles: List<List<u16>> }

pub fn face_number(face: Face) -> u16 { u16(2 * face.square + Int(face.side)) }

pub fn Shape.of(lay: Lay, recipe: Recipe) -> Shape {
  bounds = lay.bounds()
  Shape { recipe, bounds, piles: bounds.spots().map(spot => lay.pile(spot).map(face_number)) }
}

pub fn Shape.pile(self, x: Int, y: Int) -> [u16] {
  @piles[(y - @bounds.top) * @bounds.width() + x - @bounds.left]
}

// The thickness of the thinnest part of a patch.
pub fn Shape.layers_under(self, patch: Area) -> Int {
  patch.spots().map(spot => @pile(spot.x, spot.y).size / 2).min() else 0
}

// Every different shape that takes up to this many folds, the simplest first. Their recipes start
// from a flat towel that has its front up.
pub fn shapes_of(cloth: Cloth, most_folds: Int) -> List<Shape> {
  shapes_from(Lay.flat(cloth), most_folds)
}

pub fn shapes_from(start: Lay, most_folds: Int) -> List<Shape> {
  var shapes = List<Shape>(), seen = Set<List<List<u16>>>()
  var recipes = [false, true].map(is_turned => Recipe { is_turned, folds: [] }).list()
  for _ in 0..=most_folds {
    var next = List<Recipe>()
    for recipe in recipes {
      shape = Shape.of(recipe.lay_after(start, recipe.folds.size), recipe)
      if not seen.add(shape.piles.sorted()) { continue }
      for fold in shape.bounds.folds() {
        next.push(Recipe { ..recipe, folds: recipe.folds + [fold] })
      }

      shapes.push(shape)
    }

    recipes = next
  }

  shapes
}

// How the towel lies once the first `count` folds are made.
fn Recipe.lay_after(self, start: Lay, count: Size) -> Lay {
  var lay = if @is_turned { start.turned_over() } else { copy start }
  for fold in @folds[..count] { lay = lay.folded(fold) }

  lay
}

// The moves that bring a towel into one of `shapes_of`, keeping whichever of its folds are of use.
pub fn Recipe.moves_from(self, towel: Towel) -> List<Move> {
  var moves = List<Move>(), opened = copy towel
  loop {
    kept = opened.creases.size
    if kept <= @folds.size {
      wanted = @lay_after(Lay.flat(towel.cloth), kept)
      rest = @folds[kept..].map(fold => Move.fold(fold))
      if opened.lay == wanted { return moves + rest }
      if opened.lay.turned_over() == wanted { return moves + [:turn_over] + rest }
    }

    opened = opened.unfolded() else panic("a flat towel is the start of every recipe")
    moves.push(:unfold)
  }
}
