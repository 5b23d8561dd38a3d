// The evening that's being played.
import ../rules/evening { Evening }
import ../rules/service { Move, Service }

pub var evening = Evening(1)
pub var service = Service(@evening.cloth, @evening.tickets)

pub live bounds = @service.towel.lay.bounds()

pub fn play(move: Move) { _ = @service.play(move) }

pub fn undo() {
  if not @service.moves.is_empty() { @service = @service.rewound(@service.moves.size - 1) }
}
