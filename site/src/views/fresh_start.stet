// The notice that the save couldn't be read. It has a row of its own, so it covers nothing.
import ../state/game

pub view FreshStart() {
  <div class="fresh-start">
    <p role="alert">
      "Your saved games couldn’t be read, so we’re starting afresh. The old save hasn’t been erased."
    </p>
    <button on.click={game.dismiss_fresh_start()}>"Dismiss"</button>
  </div>
}
