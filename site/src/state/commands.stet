// The keyboard's shortcuts.
import widgets/shortcuts { Command }
import ../rules/ticket { Cook }
import ./game
import ./hint
import ./offer

pub type Action = turn_over | unfold | rotate_patch | hand_over | undo | hint | choose(Cook)

pub const all: List<Command<Action>> = [
  Command { id: :turn_over, label: "Turn over", keys: "t" },
  Command { id: :unfold, label: "Unfold", keys: "u" },
  Command { id: :rotate_patch, label: "Rotate the patch", keys: "r" },
  Command { id: :hand_over, label: "Hand it over", keys: "s" },
  Command { id: :undo, label: "Undo", keys: "z" },
  Command { id: :undo, label: "Undo", keys: "mod+z" },
  Command { id: :hint, label: "Hint", keys: "h" },
  Command { id: :choose(:odile), label: "Choose Odile, at a banquet", keys: "o" },
  Command { id: :choose(:bashir), label: "Choose Bashir, at a banquet", keys: "b" },
  Command { id: :choose(:wen), label: "Choose Wen, at a banquet", keys: "w" },
]

var listener = shortcuts.Listener()

pub fn hear(key: KeyEvent) {
  chosen = @listener.press(key, all) else return
  if game.service.is_over() and chosen != :undo { return }

  // A key that's held down would hand the towel to one cook after another.
  if key.repeat and chosen != :undo { return }
  match chosen {
    :turn_over => game.play(:turn_over)
    :unfold => game.play(:unfold)
    :rotate_patch => game.pick(offer.rotated_patch)
    :hand_over => offer.hand_over()
    :undo => game.undo()
    :hint => hint.ask()
    :choose(cook) => offer.choose_cook(cook)
  }
}
