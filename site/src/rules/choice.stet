// Which ticket the player means to serve, and with which patch. Choosing isn't a move, so it's
// never saved.
import ./grid { Area }
import ./patches
import ./queue { Queue }
import ./service { Service }
import ./ticket { Ticket }
import ./towel { Towel }

// Each is none until the player has made that choice.
pub type Choice { ticket: Size? = none, patch: Area? = none }

pub fn Choice.new() -> Choice { Choice {} }

// The chosen ticket, or else the lowest that may be served. It's none at closing time.
pub fn Choice.ticket_in(self, queue: Queue) -> Size? {
  if @ticket is none { queue.choices().first() } else { @ticket }
}

// The picked patch, or else the likeliest. It's none if the towel is folded too small.
pub fn Choice.patch_on(self, towel: Towel, ticket: Ticket) -> Area? {
  if @patch is none { patches.likeliest(towel, ticket) } else { @patch }
}

// Puts this ticket up, if it may be served. The old patch was for another ticket, so it goes.
pub fn Choice.choose(edit self, queue: Queue, number: Size) {
  if @ticket_in(queue) == number or not queue.may_serve(number) { return }
  @ticket = number
  @patch = none
}

// Picks this patch, if it's on the towel.
pub fn Choice.pick(edit self, towel: Towel, patch: Area) {
  if towel.lay.bounds().encloses(patch) { @patch = patch }
}

// The patch never outlasts a change of game. The ticket does, as long as the queue is the same.
pub fn Choice.carried_over(self, before: Service, after: Service) -> Choice {
  Choice { ticket: if after.queue == before.queue { @ticket } else { none } }
}
