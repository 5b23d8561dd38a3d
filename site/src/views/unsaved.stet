// The warning that something which this tab has played isn't saved. It can't be dismissed.
import ../state/saving

// It has a row of its own, so it covers nothing.
pub view UnsavedNotice(...p) {
  <p class="unsaved" ...>
    if saving.has_failed {
      <b>"Your changes couldn't be saved on this device."</b>
      " Make room and play on, or a reload will lose them."
    } else {
      <b>"What you’ve played is no longer saved on this device."</b>
      " Play on, or a reload will lose it."
    }
  </p>
}

// The notice can be scrolled out of sight, so this stays in the window's margin.
pub view UnsavedTag() { <p class="unsaved-tag" aria-hidden="true">"Not saved"</p> }
