// A banquet's three cooks, waiting at the pass. The player chooses whom to serve.
import ../art/cooks { Portrait }
import ../rules/queue { patience }
import ../rules/ticket { Cook }
import ../state/game
import ../state/offer
import ../words

pub view Pass() {
  <div class="pass" role="group" aria-label="Whom to serve">
    for cook in Cook.all { <Waiting cook={cook}/> }
    <p id="whose-turn" role="status">{words.whose_turn(game.service.queue)}</p>
  </div>
}

// It keeps the focus when its cook can't be served, so it's never plainly disabled.
view Waiting(cook: Cook) {
  live waiting = game.service.queue.waiting(cook)
  live waited = game.service.queue.wait_of(cook)
  live may_serve = @waiting is some(number) and game.service.queue.may_serve(number)

  <button
    id="choose-{cook.name}"
    class="plain"
    class.impatient={@waiting is not none and @waited >= patience}
    aria-pressed={@waiting is not none and @waiting == offer.up}
    aria-disabled={not @may_serve}
    aria-describedby={if @waiting is not none and not @may_serve { "whose-turn" }}
    on.click={offer.choose_cook(cook)}
  >
    <span class="face">
      <Portrait cook={cook} is_pleased={@waiting is none or @waited < patience}/>
    </span>
    <b>{cook.title}</b>
    if @waiting is some(number) {
      <small>" ticket {number + 1}"</small>
      <small>" waited {@waited}"</small>
      <span class="patience" aria-hidden="true">
        for step in 0..patience { <i class.spent={step >= patience - @waited}></i> }
      </span>
    } else {
      <small>" all served"</small>
    }
  </button>
}
