// The title, the evening's name and its score.
import icons { Icon }
import ../rules/service { count_folds }
import ../state/game
import ../words
import ./week { WeekDialog }

pub view TopBar() {
  var shows_week = false

  <div class="bar">
    <h1>"The Last Clean Towel"</h1>
    <p class="score">
      <b>{count_folds(game.service.moves).with_noun("fold", "folds")}</b>
      " · the chef took {game.evening.par()}"
    </p>
    <button class="evening" aria-haspopup="dialog" on.click={@shows_week = true}>
      <Icon name={icons.calendar_days}/>{words.evening_name(game.evening.number)}
    </button>
  </div>
  if @shows_week { <WeekDialog on.close={@shows_week = false}/> }
}
