// The evening that's being played.
import ../art/camera { Point }
import ../rules/evening { Evening }
import ../rules/grid { Area, Spot }
import ../rules/patches
import ../rules/service { Move, Service }
import ./motion

pub var evening = Evening(1)
pub var service = Service(@evening.cloth, @evening.tickets)

// The patch that the player has picked since the towel last changed.
var picked: Area? = none

pub live bounds = @service.towel.lay.bounds()

// The patch that's on offer.
pub live patch = if @service.ticket() is some(ticket) {
  if @picked is some(area) { some(area) } else { patches.likeliest(@service.towel, ticket) }
} else {
  none
}

pub live can_hand_over = @patch is some(area) and @service.towel_after(:hand_over(area)) is not none

pub live rotated_patch = if (@service.ticket(), @patch) is (some(ticket), some(area)) {
  patches.rotated(@service.towel, ticket, area)
} else {
  none
}

pub fn play(move: Move) {
  var next = copy @service
  if next.play(move) { step_to(next) }
}

fn step_to(next: Service) {
  if next.is_over() { motion.open_out(next.towel) } else { motion.show(@service.towel, next.towel) }
  @service = next
  @picked = none
}

pub fn hand_over() {
  if @patch is some(area) { play(:hand_over(area)) }
}

pub fn undo() {
  if not @service.moves.is_empty() { step_to(@service.rewound(@service.moves.size - 1)) }
}

pub fn start_over() {
  motion.stop()
  @service = @service.rewound(0)
  @picked = none
}

pub fn patch_at(point: Point) -> Area? {
  patches.pointed_at(@service.towel, try @service.ticket(), try @patch, point.x, point.y)
}

// Offers this patch, if there is one and it's on the towel.
pub fn pick(area: Area?) {
  if area is some(found) and @bounds.encloses(found) { @picked = found }
}

pub fn nudge(right: Int, down: Int) {
  area = @patch else return
  pick(Area.at(Spot { x: area.left + right, y: area.top + down }, area.width(), area.height()))
}
