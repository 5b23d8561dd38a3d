// Keeps the logbook in the browser, where every tab reads and writes it.
//
// There are three logbooks to tell apart:
// - `logbook` is this tab's. It has all that the tab has played, even if there was no room to save.
// - `read_stored()` is the browser's. It differs if the tab has slept, or has failed to save.
// - `base` is what the browser's was when this tab last tried to save. Comparing the other two with
//   it tells which tab has changed what.
import json
import storage
import ../rules/calendar { PuzzleNumber }
import ../rules/logbook { Logbook }
import ../rules/puzzle { Puzzle }
import ../rules/service { Service }

pub const key = "last-clean-towel"

// How many times the logbook has taken up a save that this tab didn't make.
pub var outside_changes = 0

live slot =
  storage.slot(key, Logbook(), shows_notice: false, on.outside_change: @outside_changes += 1)

pub live logbook = @slot.value
pub live has_failed = @slot.has_failed
pub live is_unreadable = @slot.is_unreadable

var base = Logbook()

// Text that can't be read counts as no save, as it does in the slot.
pub fn read_stored() -> Logbook {
  text = Storage.get(:local, key) else return Logbook()
  json.try_decode<Logbook>(text) else Logbook()
}

data Rejoined { stored: Logbook, joined: Logbook }

// A slot that has failed stops following the browser, so its logbook has to be joined to the stored
// one before it's saved again. This is none while saves are working.
fn rejoin() -> Rejoined? {
  if not @has_failed { return none }
  stored = read_stored()
  joined = @logbook.joined(@base, stored)
  Rejoined { stored, joined }
}

// Makes a note in the latest logbook, and tries to save it. It returns whether the logbook took the
// note, even if there was no room to save.
pub fn write(note: pure fn(edit Logbook) -> Bool) -> Bool {
  var rejoined = rejoin() else {
    (stored, is_noted) = @slot.change(it => (copy it, note(edit it)))
    @base = stored
    return is_noted
  }

  // This takes `set`, since `change` won't write over a save that the slot hasn't followed.
  is_noted = note(edit rejoined.joined)
  @slot.set(rejoined.joined)
  @base = rejoined.stored
  is_noted
}

// The puzzles in which the next write would drop moves that only this tab has.
pub fn outplayed(puzzle: Puzzle, shown: Service) -> List<PuzzleNumber> {
  if rejoin() is some(rejoined) {
    @logbook.outplayed(@base, rejoined.joined, puzzle, shown)
  } else {
    // All of the logbook has been saved, so it's its own base.
    @logbook.outplayed(@logbook, read_stored(), puzzle, shown)
  }
}
