// Draws the cloth. A square is 100 units wide, and is drawn around the origin.
import ../rules/grid { Area, Spot }
import ../rules/lay { Cloth, Face }
import ../rules/towel { Mark, Towel }
import ./splash { splash_of }

pub const unit = 100

// The fills that every picture on the page shares.
pub view Patterns() {
  <svg class="patterns" aria-hidden="true">
    <pattern id="weave" width="5" height="5" patternUnits="userSpaceOnUse">
      <path d="M0 1.2h2.5M2.5 3.7h2.5" stroke="#fff" stroke-opacity="0.5"/>
      <path d="M3.7 0v2.5M1.2 2.5v2.5" stroke="#4a3a20" stroke-opacity="0.13"/>
    </pattern>
    <pattern
      id="grain-scorch"
      width="17"
      height="17"
      patternUnits="userSpaceOnUse"
      patternTransform="rotate(35)"
    >
      <rect width="7" height="17" fill="#2e2622"/>
    </pattern>
    <pattern id="grain-cocoa" width="19" height="17" patternUnits="userSpaceOnUse">
      <circle cx="3" cy="4" r="2.2"/>
      <circle cx="12" cy="2" r="1.2"/>
      <circle cx="15" cy="9" r="2.5"/>
      <circle cx="8" cy="9" r="1"/>
      <circle cx="5" cy="14" r="1.6"/>
      <circle cx="13" cy="15" r="1.1"/>
    </pattern>
    <pattern id="cracks" width="50" height="50" patternUnits="userSpaceOnUse">
      <path d="M0 12l11 4 9-8-3-8M20 8l13 7 9-6 8 3M11 16l2 14-13 7M13 30l12 4 8-19M25 34l-8 16M25 34l14 7 11-4M39 41l3 9M42 9V0"/>
    </pattern>
  </svg>
}

// A square shifts by an odd number of spots each time that it's flipped, and at no other time. So
// anything that was painted on it at `from` now appears mirrored just if it has moved an odd
// number.
fn flips(from: Spot, to: Spot) -> Text {
  "scale({1 - 2 * (to.x - from.x).floor_mod(2)} {1 - 2 * (to.y - from.y).floor_mod(2)})"
}

pub fn center_of(spot: Spot) -> Text {
  "translate({spot.x * unit + unit / 2} {spot.y * unit + unit / 2})"
}

// The part of the towel that lies in `area`. Thicker piles are drawn later, so that their edges and
// shadows fall on the thinner ones. `from_below` shows the bottom of each pile in place of its top.
pub view Sheet(towel: Towel, area: Area, from_below: Bool = false, spotlight: Size? = none) {
  live thicknesses = Set.of(area.spots().map(spot => towel.lay.layers_at(spot))).keys().sorted()

  for step, layers in @thicknesses key layers {
    spots = area.spots().filter(spot => towel.lay.layers_at(spot) == layers)
    rise = layers - (if step == 0 { 0 } else { @thicknesses[step - 1] })
    <g class="terrace">
      for edge in reverse 1..=min(rise, 6) {
        <path class="edge" d={outline(spots)} transform="translate({edge} {3 * edge})"/>
      }
      for spot in spots key (spot.x, spot.y) {
        pile = towel.lay.pile(spot)
        face = if from_below { pile[pile.size - 1] } else { pile[0] }
        <Square
          cloth={towel.cloth}
          face={face}
          marks={towel.marks(face)}
          dried={towel.dried}
          spot={spot}
          spotlight={spotlight}
        />
      }
    </g>
  }
}

fn outline(spots: [Spot]) -> Text {
  spots.map(spot => "M{spot.x * unit} {spot.y * unit}h{unit}v{unit}h-{unit}z").join("")
}

view Square(cloth: Cloth, face: Face, marks: [Mark], dried: [Size], spot: Spot, spotlight: Size?) {
  live home = cloth.home(face.square)

  <g class="square {face.side.name}" data-face={cloth.name_of(face)} transform={center_of(spot)}>
    <rect class="ground" x="-50" y="-50" width="100" height="100"/>
    <g transform={flips(@home, spot)}>
      if @home.x == 0 { <Border turn={0}/> }
      if @home.y == 0 { <Border turn={90}/> }
      if @home.x == cloth.columns - 1 { <Border turn={180}/> }
      if @home.y == cloth.rows - 1 { <Border turn={270}/> }
    </g>
    for index, mark in marks key index {
      <Blot
        mark={mark}
        spot={spot}
        has_dried={dried.has(mark.stain.ticket)}
        is_faded={spotlight is some(ticket) and ticket != mark.stain.ticket}
      />
    }
    <rect class="weave" fill="url(#weave)" x="-50" y="-50" width="100" height="100"/>
  </g>
}

// The woven stripes and the stitched hem, along a square's left side until it's turned.
view Border(turn: Int) {
  <g transform="rotate({turn})">
    <path class="stripes" d="M-30 -50h2v100h-2zM-24 -50h11v100h-11zM-9 -50h2v100h-2z"/>
    <path class="hem" d="M-43 -50v100"/>
  </g>
}

// One square of a splash. The inner <svg> is a window that shows just that square.
view Blot(mark: Mark, spot: Spot, has_dried: Bool, is_faded: Bool) {
  live stain = mark.stain
  live splash = splash_of(@stain)
  live corner =
    "{(@stain.spot.x - @stain.patch.left) * unit} {(@stain.spot.y - @stain.patch.top) * unit}"

  <g
    class="blot {mark.cause.name} mess-{@stain.mess.name}"
    class.faded={is_faded}
    transform={flips(@stain.spot, spot)}
    color={@stain.mess.color}
  >
    <svg x="-50" y="-50" width="100" height="100" viewBox="{@corner} 100 100">
      if @stain.mess.is_wet and has_dried {
        <path class="crust" d={@splash.outline}/>
        <path class="cracks" fill="url(#cracks)" d={@splash.outline}/>
      } else if @stain.mess.is_wet {
        <path class="wash" d={@splash.outline}/>
        <path class="pool" d={@splash.pool}/>
        <path class="glints" d={@splash.glints}/>
      } else {
        <path class="haze" d={@splash.outline}/>
        <path class="grain" d={@splash.outline}/>
      }
    </svg>
  </g>
}
