// The buttons under the towel.
import icons { Icon }
import ../state/game
import ../state/hint
import ../state/offer
import ../state/question
import ./caption { Caption }

pub view Tools() {
  <Caption/>
  <div class="tools" inert={game.service.is_over()}>
    <button on.click={game.play(:turn_over)}>
      <Icon name={icons.rotate_3d}/>"Turn over"
    </button>
    <button disabled={game.service.towel.creases.is_empty()} on.click={game.play(:unfold)}>
      <Icon name={icons.unfold_horizontal}/>"Unfold"
    </button>
    <button disabled={offer.rotated_patch is none} on.click={game.pick(offer.rotated_patch)}>
      <Icon name={icons.rotate_cw_square}/>"Rotate patch"
    </button>
    <button id="undo" disabled={game.service.moves.is_empty()} on.click={game.undo()}>
      <Icon name={icons.undo_2}/>"Undo"
    </button>
    <button id="ask-for-hint" on.click={hint.ask()}><Icon name={icons.chef_hat}/>"Hint"</button>
    <button
      disabled={game.service.moves.is_empty() and not game.is_hinted}
      on.click={await question.ask_to_start_over()}
    >
      <Icon name={icons.washing_machine}/>"Start over"
    </button>
  </div>
}
