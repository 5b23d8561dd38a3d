// The towel partway through a move, and how to draw it.
import math { tau }
import ../rules/grid { Fold }
import ../rules/towel { Towel }
import ./camera { Point, middle_of }
import ./linen { Sheet, unit }

// What's moving. A flap swings over the top of the towel, unless it's underneath.
pub type Swing = still | flap(fold: Fold, is_under: Bool) | whole

// `towel` is as it lies before the swing, and `turn` goes from 0 there to 1 at half a circle.
pub data Pose { towel: Towel, swing: Swing, turn: F64, center: Point }

pub view Posed(towel: Towel, swing: Swing, turn: F64) {
  live bounds = towel.lay.bounds()

  match swing {
    :still => <Sheet towel={towel} area={@bounds}/>
    :whole => <g transform={hinged(true, middle_of(@bounds).x, 0.12, turn)}>
      <Sheet towel={towel} area={@bounds} from_below={turn > 0.5}/>
    </g>
    :flap(fold, is_under) => {
      (_, rest) = fold.split(@bounds)
      if is_under {
        <Flap towel={towel} fold={fold} turn={turn} lift={-0.1}/>
      }
      <Sheet towel={towel} area={rest}/>
      if not is_under {
        <Flap towel={towel} fold={fold} turn={turn} lift={0.3}/>
      }
    }
  }
}

view Flap(towel: Towel, fold: Fold, turn: F64, lift: F64) {
  live area = fold.split(towel.lay.bounds()).0
  live lean = if fold.edge is :left | :top { -lift } else { lift }

  <g class="flap" transform={hinged(fold.edge.is_upright(), F64(fold.line), @lean, turn)}>
    <Sheet towel={towel} area={@area} from_below={turn > 0.5}/>
    <rect
      x={@area.left * unit}
      y={@area.top * unit}
      width={@area.width() * unit}
      height={@area.height() * unit}
      fill="#1a0f05"
      opacity={0.3 * (turn * tau / 2.0).sin().abs()}
    />
  </g>
}

// Swings a picture about a grid line. SVG has no perspective, so height is shown as a slant.
fn hinged(is_upright: Bool, line: F64, lean: F64, turn: F64) -> Text {
  angle = turn * tau / 2.0
  (squash, slant, at) = (angle.cos(), -lean * angle.sin(), 100.0 * line)
  matrix = if is_upright {
    [squash, slant, 0.0, 1.0, at - at * squash, -at * slant]
  } else {
    [1.0, 0.0, slant, squash, -at * slant, at - at * squash]
  }

  "matrix({matrix.map(entry => entry.to_fixed(4)).join(" ")})"
}
