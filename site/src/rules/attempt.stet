// An attempt at a puzzle lasts until "Start over" or "Play again" begins the next.
import json { Json }

// A puzzle's attempts are numbered, so that tabs can tell which one a hint belongs to.
// `last_hinted` is the latest to have been shown a hint, or 0 if none has.
pub data Attempt { number: Int = 1, last_hinted: Int = 0 } where last_hinted <= number

pub Attempt is Json

pub fn Attempt.is_hinted(self) -> Bool { @last_hinted == @number }

pub fn Attempt.hinted(self) -> Attempt { Attempt { number: @number, last_hinted: @number } }

pub fn Attempt.next(self) -> Attempt { Attempt { ..self, number: @number + 1 } }

// Whether a hint has been shown in this attempt, or in any since the one with that number began.
pub fn Attempt.has_hint_since(self, number: Int) -> Bool { @is_hinted() or @last_hinted >= number }
