// Animates the towel. A move takes effect at once, and this only catches the picture up, so a
// player who doesn't wait for it loses nothing.
import ../art/camera { Point, middle_of }
import ../art/pose { Pose, Swing }
import ../art/tug { Tug }
import ../rules/towel { Towel }

const half_turn_ms = 420.0

// It's none while the towel lies still.
pub var pose: Pose? = none

// Shows the towel going from one state to the next.
pub fn show(before: Towel, after: Towel) { animate(:move(before, after)) }

// Shows a flap that's in the player's hand, or the towel at rest if there's none.
pub fn hold(towel: Towel, tug: Tug?) {
  animate.stop()
  center = middle_of(towel.lay.bounds())
  @pose = tug.map(held => Pose { towel, swing: :flap(held.fold, false), turn: held.turn, center })
}

// Lingers on the last stain, and then opens the folds one at a time.
pub fn open_out(towel: Towel) { animate(:open_out(towel)) }

pub fn stop() {
  animate.stop()
  @pose = none
}

pub fn drop_flap() { animate(:drop) }

type Animation = move(before: Towel, after: Towel) | drop | open_out(Towel)

// Everything goes through this one action, so that a new animation always ends the last.
action animate(animation: Animation) {
  restart if running

  match animation {
    :move(before, after) => await move_between(before, after)
    :open_out(towel) => await open_each_fold(towel)
    :drop => if @pose is some(held) { await sweep(held, 0.0, held.center) }
  }

  @pose = none
}

fn move_between(before: Towel, after: Towel) {
  (from, to) = (middle_of(before.lay.bounds()), middle_of(after.lay.bounds()))
  if after.creases.size > before.creases.size {
    swing = latest_flap(after)

    // A flap that was dragged carries on from where it was let go.
    turn = if @pose is some(held) and held.swing == swing { held.turn } else { 0.0 }
    await sweep(Pose { towel: before, swing, turn, center: from }, 1.0, to)
  } else if after.creases.size < before.creases.size {
    await sweep(Pose { towel: after, swing: latest_flap(before), turn: 1.0, center: from }, 0.0, to)
  } else if after.lay != before.lay {
    await sweep(Pose { towel: before, swing: :whole, turn: 0.0, center: from }, 1.0, from)
  }
}

fn open_each_fold(towel: Towel) {
  await linger_on(towel, 700ms)
  var folded = copy towel
  while folded.unfolded() is some(opened) {
    await move_between(folded, opened)
    await linger_on(opened, 350ms)
    folded = opened
  }
}

fn linger_on(towel: Towel, time: Duration) {
  @pose = Pose { towel, swing: :still, turn: 0.0, center: middle_of(towel.lay.bounds()) }
  await sleep(time)
}

fn latest_flap(towel: Towel) -> Swing {
  crease = towel.creases.last() else return :still
  :flap(crease.fold, crease.is_under)
}

fn sweep(start: Pose, end_turn: F64, end_center: Point) {
  if Window.matches_media("(prefers-reduced-motion: reduce)") { return }
  @pose = start
  duration = half_turn_ms * max((end_turn - start.turn).abs(), 0.5)
  began = await Window.next_frame()
  loop {
    time = (await Window.next_frame() - began) / duration
    if time >= 1.0 { return }
    eased = time * time * (3.0 - 2.0 * time)
    if edit @pose is some(pose) {
      pose.turn = start.turn + (end_turn - start.turn) * eased
      pose.center = start.center.toward(end_center, eased)
    }
  }
}
