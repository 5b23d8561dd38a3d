// The page's sentences about the towel.
import ./rules/grid { Area, Fold }

// As in "Fold the left 2 columns over".
pub fn fold_name(fold: Fold, bounds: Area) -> Text {
  (flap, _) = fold.split(bounds)
  (count, noun) = if fold.edge.is_upright() {
    (flap.width(), "column")
  } else {
    (flap.height(), "row")
  }

  lifted = if count == 1 { noun } else { "{count} {noun}s" }
  "Fold the {fold.edge.name} {lifted} over"
}
