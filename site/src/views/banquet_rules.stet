// What's different about a banquet, for "How to play" and for a banquet that hasn't been started.

pub view BanquetRules() {
  <ul class="banquet-rules">
    <li>
      <b>"You choose whom to serve."</b>" Each cook’s lowest-numbered unserved ticket is waiting."
    </li>
    <li>
      <b>"Cooks lose patience."</b>
      " Once a cook has waited three hand-overs, whoever has waited longest goes next."
    </li>
    <li>
      <b>"Sauce dries"</b>
      " when two more tickets have been served. It’s still a stain, but never prints again."
    </li>
  </ul>
}

// It has a row of its own, so it covers nothing.
pub view BanquetNote() {
  <aside class="banquet-note" aria-label="What’s different at a banquet"><BanquetRules/></aside>
}
