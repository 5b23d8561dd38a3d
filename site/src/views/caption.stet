// The line under the towel, which has the chef's hint, or what a fold would do, or how to play.
import ../state/game
import ../state/hand
import ../state/hint { Hint }
import ../words

pub view Caption() {
  live clean = game.service.towel.clean_faces()
  live needed = game.service.faces_needed()

  <div class="caption" role="status">
    if game.service.is_over() {
      <b>"That’s the last ticket. Let’s see what the towel remembers."</b>
    } else if hint.hint is some(shown) {
      <Advice shown={shown}/>
    } else if hint.is_thinking {
      <b>"The chef is having a look…"</b>
    } else if hand.fold is not none {
      <b>{words.fold_forecast(hand.at_risk.size)}</b>
    } else if @clean < @needed {
      <b>{words.shortage(@clean, @needed)}</b>
    } else {
      "Drag the cloth or click an arrow to fold. Click a square to move the patch."
    }
  </div>
}

view Advice(shown: Hint) {
  fn accept() {
    if await hint.accept() { Window.focus("ask-for-hint") }
  }

  <div class="advice">
    match shown {
      :make(move) => {
        <q>{words.advice_to(move, game.service)}</q>
        <button class="small" on.click={await accept()}>"Do it"</button>
      }
      :go_back(_, ticket) => {
        <q>"I can’t see a way to finish from here."</q>
        <button class="small" on.click={await accept()}>"Back to ticket {ticket + 1}"</button>
      }
    }
  </div>
}
