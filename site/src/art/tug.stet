// Works out the fold that someone means when they drag the cloth.
import math { tau }
import ../rules/grid { Area, Edge, Fold }
import ./camera { Point }

// `turn` is how far the flap has swung, from 0 to 1. Past a half, it would fall shut.
pub data Tug { fold: Fold, turn: F64 }

// The crease is the grid line that's nearest to halfway along the drag, and the flap swings so that
// the cloth that was grabbed stays by the pointer. It's none if no line lies that way.
pub fn tug(bounds: Area, from: Point, to: Point) -> Tug? {
  (across, down) = (to.x - from.x, to.y - from.y)
  edge: Edge = if across.abs() >= down.abs() {
    if across > 0.0 { :left } else { :right }
  } else {
    if down > 0.0 { :top } else { :bottom }
  }

  (start, travel) = if edge.is_upright() { (from.x, across) } else { (from.y, down) }
  ahead =
    bounds.folds().filter(fold => fold.edge == edge and (F64(fold.line) - start) * travel > 0.0)
  halfway = start + travel / 2.0
  fold = try ahead.min_by(
    fold => (1000.0 * (F64(fold.line) - halfway).abs()).to_int_clamped(0, 1_000_000)
  )

  // Without a least reach, cloth that's grabbed right beside a line would flip at a twitch.
  reach = max((F64(fold.line) - start).abs(), 0.5)
  Tug { fold, turn: (1.0 - travel.abs() / reach).clamp(-1.0, 1.0).acos() / (tau / 2.0) }
}
