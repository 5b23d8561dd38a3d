// The hand-over that's on offer: the ticket that's up, and the patch that its cook would get.
import ../art/camera { Point }
import ../rules/grid { Area, Spot }
import ../rules/patches
import ../rules/service { Move }
import ../rules/ticket { Cook, Ticket }
import ./game

// The ticket that's up, by its place in the list. It's none at closing time.
pub live up: Size? = game.choice.ticket_in(game.service.queue)

pub live ticket: Ticket? = if @up is some(number) {
  some(game.service.queue.tickets[number])
} else {
  none
}

pub live patch = if @ticket is some(ticket) {
  game.choice.patch_on(game.service.towel, ticket)
} else {
  none
}

// The move that would hand that patch to the ticket's cook.
pub live move: Move? = if (@up, @patch) is (some(number), some(area)) {
  some(game.service.offer(number, area))
} else {
  none
}

pub live can_hand_over = @move is some(move) and game.service.towel_after(move) is not none

pub live rotated_patch = if (@ticket, @patch) is (some(ticket), some(area)) {
  patches.rotated(game.service.towel, ticket, area)
} else {
  none
}

pub fn hand_over() {
  if @move is some(move) { game.play(move) }
}

pub fn choose_cook(cook: Cook) {
  if game.service.queue.waiting(cook) is some(number) { game.choose(number) }
}

pub fn patch_at(point: Point) -> Area? {
  patches.pointed_at(game.service.towel, try @ticket, try @patch, point.x, point.y)
}

pub fn nudge(right: Int, down: Int) {
  area = @patch else return
  game.pick(Area.at(Spot { x: area.left + right, y: area.top + down }, area.width(), area.height()))
}
