// Closing time: the opened towel, as a record of the game.
import icons { Icon }
import ../art/hung { Hung }
import ../rules/calendar { next_after }
import ../rules/lay { Side }
import ../rules/record { Record, record_of }
import ../rules/service { count_folds }
import ../state/game
import ../words

pub view Closing() {
  var is_chefs = false
  var served: Int = game.puzzle.tickets.size
  var spotlight: Size? = none

  live shown = if @is_chefs { game.puzzle.after(game.puzzle.route) } else { game.service }

  live record = record_of(@shown, @served)

  // This button goes with the screen, so the counter's own Undo takes the focus.
  fn undo() {
    game.undo()
    Window.focus("undo")
  }

  <main class="closing">
    <section class="bill paper" aria-label="The evening">
      <Score/>
      <Stains order={@shown.queue.order} record={@record} spotlight={edit @spotlight}/>
      <footer>
        <button on.click={undo()}><Icon name={icons.undo_2}/>"Undo"</button>
        <button on.click={game.play_again()}>"Play again"</button>
        if next_after(game.puzzle.number) is some(next) {
          <a class="button primary" href={words.address_of(next)}>{words.on_to(next)}</a>
        }
      </footer>
    </section>
    <section class="drying" aria-label="The opened towel">
      <div
        class="line"
        style.--ratio={F64(game.puzzle.cloth.columns) / F64(game.puzzle.cloth.rows)}
      >
        for side in Side.all {
          <figure>
            <Hung record={@record} side={side} spotlight={@spotlight}/>
            <figcaption>"The {side.name}"</figcaption>
          </figure>
        }
      </div>
      <div class="controls">
        <div class="segmented" role="group" aria-label="Whose towel">
          <button aria-pressed={not @is_chefs} on.click={@is_chefs = false}>"Your towel"</button>
          <button aria-pressed={@is_chefs} on.click={@is_chefs = true}>"The chef’s"</button>
        </div>
        <input
          type="range"
          aria-label="Wind back the evening"
          min="0"
          max={game.puzzle.tickets.size}
          value={edit @served}
        />
        <span class="moment">
          if @served == 0 {
            "Before dinner"
          } else {
            "After ticket {@shown.queue.order[@served - 1] + 1}"
          }
        </span>
      </div>
    </section>
  </main>
}

view Score() {
  live folds = count_folds(game.service.moves)

  <h2 tabindex="-1" autofocus>"Closing time"</h2>
  <p class="praise">{words.praise(@folds, game.puzzle.par())}</p>
  <dl>
    <div><dt>"your folds"</dt><dd>{@folds}</dd></div>
    <div><dt>"chef’s folds"</dt><dd>{game.puzzle.par()}</dd></div>
    <div><dt>"clean faces"</dt><dd>{game.service.towel.clean_faces()}</dd></div>
  </dl>
}

// They're listed in the order of serving.
view Stains(order: [Size], record: Record, edit spotlight: Size?) {
  <p class="prompt">"Pick a stain to see how far it traveled."</p>
  <ol class="stains">
    for index in order {
      ticket = game.puzzle.tickets[index]
      <li>
        <button
          class="plain"
          aria-pressed={@spotlight == index}
          on.click={@spotlight = if @spotlight == index { none } else { index }}
        >
          <i style.background-color={ticket.job.mess.color}></i>
          <span>"{index + 1}. {ticket.job.cook.title}’s {ticket.job.mess.title}"</span>
          <small>{record.reach_of(index).with_noun("face", "faces")}</small>
        </button>
      </li>
    }
  </ol>
}
