// A week of evenings, and its banquet, to choose from. Each finished one shows its towel.
import icons { Icon }
import widgets/dialog
import ../art/hung { Hung }
import ../rules/calendar { PuzzleNumber, day_of, puzzles_in, week_of, weeks_in_year }
import ../rules/puzzle { Puzzle }
import ../rules/record { Record, record_of }
import ../rules/service { Move, count_folds }
import ../rules/towel { Towel }
import ../state/game
import ../state/saving
import ../words
import ./unsaved { UnsavedNotice }

pub view WeekDialog(on.close) {
  var week = week_of(game.puzzle.number)

  <dialog.Dialog class="week" aria-label="The washing line" on.close={on.close()}>
    <div class="heading">
      <h2>"The washing line"</h2>
      <div class="weeks">
        <button
          class="ghost icon"
          aria-label="Previous week"
          disabled={@week == 1}
          on.click={@week -= 1}
        >
          <Icon name={icons.chevron_left}/>
        </button>
        <b aria-live="polite">"Week {@week}"</b>
        <button
          class="ghost icon"
          aria-label="Next week"
          disabled={@week == weeks_in_year}
          on.click={@week += 1}
        >
          <Icon name={icons.chevron_right}/>
        </button>
      </div>
      <button class="ghost icon" aria-label="Close" on.click={on.close()}>
        <Icon name={icons.x}/>
      </button>
    </div>
    if game.has_unsaved_play { <UnsavedNotice/> }
    <p class="muted">
      "Each week gets busier from Monday to Sunday, and ends with a banquet. {words.star_rule}"
    </p>
    <ol>
      for number in puzzles_in(@week) {
        <li><PuzzleLink number={number} on.choose={on.close()}/></li>
      }
    </ol>
  </dialog.Dialog>
}

data Keepsake { record: Record, has_star: Bool }

fn keepsake_of(number: PuzzleNumber, moves: [Move]) -> Keepsake? {
  puzzle = Puzzle(number)
  service = puzzle.after(moves)
  if not service.is_over() { return none }
  Keepsake { record: record_of(service, service.served), has_star: saving.logbook.has_star(puzzle) }
}

view PuzzleLink(number: PuzzleNumber, on.choose) {
  var keepsake: Keepsake? = none
  var is_best_damaged = false
  live day = day_of(number)
  live best = saving.logbook.best_in(number)
  live fresh = Record { towel: Towel(@day.cloth()), column_creases: [], row_creases: [] }

  // A busy puzzle takes a moment to replay, so the towels are hung one after another.
  task hang {
    restart on @best, saving.logbook.unhinted_best_in(number)

    moves = @best else return
    await sleep(60ms * (Int(@day) + 1))
    @keepsake = keepsake_of(number, moves)
    @is_best_damaged = @keepsake is none
  }

  <a
    href={words.address_of(number)}
    aria-current={if number == game.puzzle.number { "page" }}
    on.click={on.choose()}
  >
    <span
      class="towel"
      class.unplayed={@keepsake is none}
      style.--columns={@day.columns}
      aria-hidden="true"
    >
      <Hung record={@keepsake?.record else @fresh} side={:front}/>
    </span>
    <b>{@day.title}</b>
    <small>
      if @best is some(moves) and not @is_best_damaged {
        if @keepsake?.has_star == true {
          <span class="star" role="img" aria-label="A star">"★ "</span>
        }
        {count_folds(moves).with_noun("fold", "folds")}
      } else if saving.logbook.moves_in(number).is_empty() {
        "{@day.tickets} tickets"
      } else {
        "under way"
      }
    </small>
  </a>
}
