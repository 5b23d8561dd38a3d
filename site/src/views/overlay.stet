// What's chalked over the towel: how thick each square is, where the chart's face lies, and the
// patch that's on offer.
import ../art/linen { center_of, unit }
import ../rules/grid { Area, Fold }
import ../rules/patches
import ../rules/ticket { Ticket }
import ../state/game
import ../state/hand
import ../state/offer

pub view Overlay(ticket: Ticket) {
  live towel = game.service.towel

  for spot in game.bounds.spots() key (spot.x, spot.y) {
    layers = @towel.lay.layers_at(spot)
    <g transform={center_of(spot)}>
      is_offered = hand.fold is none and offer.patch is some(patch) and patch.has(spot)
      if is_offered and patches.is_unfit(@towel, spot, ticket) {
        <path class="cross" d="M-9 -9l18 18M9 -9l-18 18"/>
      }
      if layers > 1 {
        <g class="layers" class.thin={layers < ticket.layers}>
          <circle cx="31" cy="31" r="11"/>
          <text x="31" y="36.5">{layers}</text>
        </g>
      }
    </g>
  }
  if offer.patch is some(patch) {
    <g class="patch" class.good={offer.can_hand_over}><Frame area={patch}/></g>
  }
  if hand.inspected is some(face) and @towel.lay.is_on_top(face) {
    <g class="located"><Frame area={Area.at(@towel.lay.places[face.square].spot, 1, 1)}/></g>
  }
}

// The flap that a fold would lift, and a drop on each clean face that it would print on.
pub view FoldPreview(fold: Fold) {
  <g class="lifted"><Frame area={fold.split(game.bounds).0}/></g>
  for face in hand.at_risk key (face.square, face.side) {
    <path
      class="drop"
      transform={center_of(game.service.towel.lay.places[face.square].spot)}
      d="M0 -19c7 10 13 16 13 23a13 13 0 0 1 -26 0c0 -7 6 -13 13 -23z"
    />
  }
}

// Where the patch would go on a click.
pub view Ghost(area: Area) { <g class="ghost-patch"><Frame area={area}/></g> }

view Frame(area: Area) {
  <rect
    x={area.left * unit + 4}
    y={area.top * unit + 4}
    width={area.width() * unit - 8}
    height={area.height() * unit - 8}
    rx="10"
  />
}
