// The title, the evening's name and its score.
import ../rules/service { count_folds }
import ../state/game
import ../words

pub view TopBar() {
  <div class="bar">
    <h1>"The Last Clean Towel"</h1>
    <p class="score">
      <b>{count_folds(game.service.moves).with_noun("fold", "folds")}</b>
      " · the chef took {game.evening.par()}"
    </p>
    <p class="evening">{words.evening_name(game.evening.number)}</p>
  </div>
}
