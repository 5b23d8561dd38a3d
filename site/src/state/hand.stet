// The pointer on the towel. A press picks a patch, and a drag makes a fold.
import ../art/camera { Point }
import ../art/tug { Tug, tug }
import ../rules/grid { Area, Fold }
import ../rules/lay { Face }
import ./game
import ./motion
import ./offer

// A press that moves less than this many squares is a click.
const wobble = 0.2

data Grip { pointer: Int, from: Point, is_drag: Bool = false, tug: Tug? = none }

var grip: Grip? = none

// Where a click would put the patch.
pub var ghost: Area? = none

// The fold whose button has the pointer or the focus.
var eyed: Fold? = none

var pointed_face: Face? = none

// The face whose stains are listed. The one that was last pointed at may have been on a larger
// towel.
pub live inspected = if @pointed_face is some(face) and face.square < game.puzzle.cloth.squares() {
  some(face)
} else {
  none
}

// The fold that the player is about to make.
pub live fold = if @grip is some(held) and held.is_drag { held.tug?.fold } else { @eyed }

// The clean faces that would be stained by that fold, or else by handing over the patch.
pub live at_risk: List<Face> = match (@fold, offer.move) {
  (some(next), _) => game.service.spoiled_by(:fold(next))
  (none, some(handing)) => game.service.spoiled_by(handing)
  (none, none) => []
}

// If the towel changes by some other means, what was in the hand isn't there any more.
task lose_grip {
  restart on game.service

  @grip = none
  @ghost = none
  @eyed = none
}

// Another cook's patch may be another size.
task lose_ghost {
  restart on offer.up

  @ghost = none
}

pub fn press(pointer: Int, at: Point) {
  // A second finger is ignored.
  if @grip is some(held) and held.pointer != pointer { return }
  if at.is_near(game.bounds) and not game.service.is_over() { @grip = Grip { pointer, from: at } }
}

pub fn move(pointer: Int, at: Point) {
  held = @grip else {
    @ghost = offer.patch_at(at)
    if game.service.towel.lay.pile(at.spot()).first() is some(face) { inspect(face) }
    return
  }

  is_drag = held.is_drag or max((at.x - held.from.x).abs(), (at.y - held.from.y).abs()) > wobble
  if held.pointer != pointer or not is_drag { return }
  pulled = tug(game.bounds, held.from, at)
  @grip = Grip { ..held, is_drag, tug: pulled }
  @ghost = none
  motion.hold(game.service.towel, pulled)
}

pub fn release(pointer: Int) {
  held = @grip else return
  if held.pointer != pointer { return }
  if held.tug is some(pulled) and pulled.turn > 0.5 {
    game.play(:fold(pulled.fold))
  } else if not held.is_drag {
    game.pick(offer.patch_at(held.from))
  } else {
    motion.drop_flap()
  }

  @grip = none
}

// Lets the flap fall back without folding.
pub fn cancel() {
  if @grip is some(held) and held.is_drag { motion.drop_flap() }
  @grip = none
}

pub fn leave() { @ghost = none }

pub fn eye(next: Fold?) { @eyed = next }

pub fn inspect(face: Face) { @pointed_face = face }
