// The towel on the counter, with a button at each end of every line that it can fold along.
import icons { Icon }
import ../art/camera { Camera, Point, middle_of }
import ../art/linen { Sheet }
import ../art/pose { Posed }
import ../rules/grid { Area, Edge, Fold }
import ../state/game
import ../state/hand
import ../state/hint
import ../state/motion
import ../state/offer
import ../words
import ./overlay { FoldPreview, Ghost, Overlay }

pub view Stage() {
  // The focus ring is for the keyboard, but once a key has lit it, a browser leaves it on.
  var is_pointed_at = false

  // A tap goes to whatever is under the finger as it lifts, and an arrow may have appeared by then.
  var was_moving_at_press = false
  live camera = Camera(game.puzzle.cloth, middle_of(game.bounds))
  live moving_camera = Camera { ..@camera, center: motion.pose?.center else @camera.center }

  <div class="room" on.pointerdown={@was_moving_at_press = motion.pose is not none}>
    <div
      id="stage"
      tabindex="-1"
      class.moving={motion.pose is not none}
      class.just-served={game.service.moves.last() is some(:hand_over(_) | :serve(_, _))}
      style.--ratio={@camera.width / @camera.height}
    >
      <svg
        id="towel"
        class.pointed-at={@is_pointed_at}
        viewBox={@moving_camera.view_box()}
        role="application"
        tabindex="0"
        aria-label="The towel. The arrow keys move the patch, and Enter hands it over."
        on.keydown={@is_pointed_at = false}
        on.blur={@is_pointed_at = false}
        on.keydown.left.prevent={offer.nudge(-1, 0)}
        on.keydown.right.prevent={offer.nudge(1, 0)}
        on.keydown.up.prevent={offer.nudge(0, -1)}
        on.keydown.down.prevent={offer.nudge(0, 1)}
        on.keydown.enter={if not event.repeat { offer.hand_over() }}
        on.keydown.escape={hand.cancel()}
        on.pointerdown={
          @is_pointed_at = true
          if event.button == 0 { hand.press(event.id, @camera.point_of(event)) }
        }
        on.pointermove={hand.move(event.id, @camera.point_of(event))}
        on.pointerup={hand.release(event.id)}
        on.pointercancel={hand.cancel()}
        on.pointerleave={hand.leave()}
      >
        if motion.pose is some(pose) {
          <Posed towel={pose.towel} swing={pose.swing} turn={pose.turn}/>
        } else {
          <Sheet towel={game.service.towel} area={game.bounds}/>
          if hand.ghost is some(area) { <Ghost area={area}/> }
          if offer.ticket is some(ticket) { <Overlay ticket={ticket}/> }
          if hand.fold is some(fold) { <FoldPreview fold={fold}/> }
        }
      </svg>
      for fold in game.bounds.folds() key (fold.edge, fold.line) {
        <FoldButton
          fold={fold}
          at={@camera.percents(button_point(fold, game.bounds))}
          was_unseen={@was_moving_at_press}
        />
      }
    </div>
  </div>
}

// A fold often brings another button under the pointer. So a button previews its fold only when the
// pointer moves.
view FoldButton(fold: Fold, at: Point, was_unseen: Bool) {
  <button
    class="plain fold from-{fold.edge.name}"
    class.hinted={hint.hint is some(:make(:fold(advised))) and advised == fold}
    aria-label={words.fold_name(fold, game.bounds)}
    style.left="{at.x}%"
    style.top="{at.y}%"
    on.pointermove={hand.eye(fold)}
    on.pointerleave={hand.eye(none)}
    on.focus={hand.eye(fold)}
    on.blur={hand.eye(none)}
    on.click={
      is_by_key = event.click_count == 0
      if is_by_key or not was_unseen { game.play(:fold(fold)) }
    }
  >
    <Icon name={icons.redo}/>
  </button>
}

// The buttons go clockwise round the towel, so each one's arrow arches away from the cloth.
fn button_point(fold: Fold, bounds: Area) -> Point {
  gap = 0.42
  line = F64(fold.line)
  match fold.edge {
    :left => Point { x: line, y: F64(bounds.top) - gap }
    :top => Point { x: F64(bounds.right) + gap, y: line }
    :right => Point { x: line, y: F64(bounds.bottom) + gap + 0.06 }
    :bottom => Point { x: F64(bounds.left) - gap, y: line }
  }
}
