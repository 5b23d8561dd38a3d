// The title, the puzzle's name and its score.
import icons { Icon }
import ../rules/service { count_folds }
import ../state/game
import ../words
import ./help { HelpDialog }
import ./week { WeekDialog }

pub view TopBar() {
  var shows_week = false
  var shows_help = false

  <div class="bar">
    <h1>"The Last Clean Towel"</h1>
    <p class="tagline">"Three cooks, one towel. Find each of them a clean patch."</p>
    <p class="score">
      <b>{count_folds(game.service.moves).with_noun("fold", "folds")}</b>
      " · the chef took {game.puzzle.par()}"
      if game.is_hinted { " · with hints" }
    </p>
    <button class="puzzle" aria-haspopup="dialog" on.click={@shows_week = true}>
      <Icon name={icons.calendar_days}/>{words.puzzle_name(game.puzzle.number)}
    </button>
    <button aria-haspopup="dialog" aria-label="How to play" on.click={@shows_help = true}>
      <Icon name={icons.circle_question_mark}/><span class="wide-only">"How to play"</span>
    </button>
  </div>
  if @shows_help { <HelpDialog on.close={@shows_help = false}/> }
  if @shows_week { <WeekDialog on.close={@shows_week = false}/> }
}
