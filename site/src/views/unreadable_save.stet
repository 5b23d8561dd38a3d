// The notice that the page opened on a save that it couldn't read. It has a row of its own, so it
// covers nothing.
import ../state/saving

pub view UnreadableSaveNotice() {
  var is_showing = saving.is_unreadable

  // It goes at the first move that's saved, in any tab.
  task end_at_saved_move {
    run while not saving.is_unreadable and saving.logbook.has_been_played()

    @is_showing = false
  }

  if @is_showing {
    <div class="unreadable-save">
      <p role="alert">
        "Your saved games couldn’t be read, so we’re starting afresh. The old save hasn’t been erased."
      </p>
      <button on.click={@is_showing = false}>"Dismiss"</button>
    </div>
  }
}
