// The evening or banquet that's being played.
import json
import router
import storage
import ../art/camera { Point }
import ../rules/calendar { EveningNumber, PuzzleNumber, Week, banquet_in, puzzles_in_year }
import ../rules/evening { Evening }
import ../rules/grid { Area, Spot }
import ../rules/logbook { Logbook }
import ../rules/patches
import ../rules/service { Move, Service }
import ../rules/ticket { Cook, Ticket }
import ../words
import ./motion

pub const save_key = "last-clean-towel"

live saved = storage.slot(save_key, Logbook(), shows_notice: false, on.outside_change: catch_up())

// It includes any moves that there was no room to save.
pub live logbook = @saved.value

// What the browser held when this tab last tried to save.
var last_seen = Logbook()

// Whether the page opened on a save that it couldn't read, and is still saying so.
pub var announces_fresh_start = @saved.is_unreadable

// It ends at the first move that's saved, in any tab.
task end_announcement {
  run while not @saved.is_unreadable and @logbook.has_been_played()

  dismiss_fresh_start()
}

pub fn dismiss_fresh_start() { @announces_fresh_start = false }

// The evening that the address asks for if it's a real one, or else the banquet.
live asked_for: PuzzleNumber? = if EveningNumber.of(router.query("evening")?.to_int() else 0)
    is some(number) {
  some(number)
} else {
  Week.of(router.query("banquet")?.to_int() else 0).map(banquet_in)
}

pub var evening = Evening(@asked_for else @logbook.last_played())
pub var service = @logbook.game_in(@evening)

// The attempt that's on show. It differs from the saved one if another tab has started over.
var attempt = @logbook.attempt_at(@evening.number)

pub live is_hinted = @attempt.is_hinted()

pub live save_has_failed = @saved.has_failed

// Whether this tab has the only copy of something that it has played. The slot keeps its last value
// when the save is damaged, though not when it's erased.
pub live has_unsaved_play = @save_has_failed
  or (@saved.is_unreadable and @logbook != Logbook())
  or @logbook.has_lost(@evening.number, @service.moves, @attempt)

pub live is_banquet = @service.queue.rules == :banquet

// The ticket that the player has chosen since the last hand-over.
var chosen: Size? = none

// The ticket that's up, by its place in the list. It's none at closing time.
pub live up: Size? = if @chosen is none { @service.queue.choices().first() } else { @chosen }

pub live ticket: Ticket? = if @up is some(number) {
  some(@service.queue.tickets[number])
} else {
  none
}

// The patch that the player has picked since the towel or the ticket last changed.
var picked: Area? = none

pub live bounds = @service.towel.lay.bounds()

// The patch that's on offer.
pub live patch = if @ticket is some(ticket) {
  if @picked is some(area) { some(area) } else { patches.likeliest(@service.towel, ticket) }
} else {
  none
}

// The move that would hand that patch to the ticket's cook.
pub live offer: Move? = if (@up, @patch) is (some(number), some(area)) {
  some(@service.offer(number, area))
} else {
  none
}

pub live can_hand_over = @offer is some(move) and @service.towel_after(move) is not none

pub live rotated_patch = if (@ticket, @patch) is (some(ticket), some(area)) {
  patches.rotated(@service.towel, ticket, area)
} else {
  none
}

task follow_address {
  restart on @asked_for

  number = @asked_for else @logbook.last_played()

  // The address always names the evening, so that it can be shared, and so that Back returns to it.
  if @asked_for is none { router.replace(words.address_of(number)) }
  if number == @evening.number { return }
  @evening = Evening(number)
  resume()
}

fn resume() {
  motion.stop()
  show(@logbook.game_in(@evening))
}

fn show(next: Service) {
  if next.queue != @service.queue { @chosen = none }
  @service = next
  @attempt = @logbook.attempt_at(@evening.number)
  @picked = none
}

// Takes up the moves and hints that another tab has had. A saved game that's only shorter is left
// alone, since the save may have been erased, and then this tab has the only copy.
fn catch_up() {
  if @logbook.is_ahead_of(@evening, @service) { resume() }
  @attempt = @logbook.attempt_shown(@evening.number, @service.moves, @attempt)
}

pub fn play(move: Move) {
  var next = copy @service
  if next.play(move) { step_to(next) }
}

fn step_to(next: Service) {
  if next.is_over() { motion.open_out(next.towel) } else { motion.show(@service.towel, next.towel) }
  keep(next)
}

fn keep(next: Service) {
  (tonight, shown, known) = (@evening, @service, @attempt)
  if save((edit it) => it.note(tonight, shown, known, next)) { show(next) }
}

// Marks the attempt as hinted. It returns false if the game has moved on, so that the hint is
// stale.
pub fn note_hint() -> Bool {
  (tonight, shown) = (@evening, @service)
  is_noted = save((edit it) => it.note_hint(tonight, shown))
  @attempt = @logbook.attempt_at(@evening.number)
  is_noted
}

fn begin_attempt() {
  (tonight, shown) = (@evening, @service)
  if save((edit it) => it.start_over(tonight, shown)) { resume() }
}

// Writes in the logbook, which refuses if another tab has played on, and tries to save that.
fn save(write: pure fn(edit Logbook) -> Bool) -> Bool {
  (seen, is_noted) = if @saved.has_failed {
    // A slot that has failed stops following the save, and `change` won't write over a newer one.
    newest = read_save()
    var joined = @logbook.joined(@last_seen, newest)
    is_written = write(edit joined)
    @saved.set(joined)
    (newest, is_written)
  } else {
    @saved.change(it => (copy it, write(edit it)))
  }

  @last_seen = seen

  // A tab that was asleep, or couldn't save, only finds out here that the game has moved on.
  if not is_noted { resume() }
  is_noted
}

// The puzzles in which the next save would drop moves that only this tab has, because another tab
// has played on there.
pub fn outplayed() -> List<PuzzleNumber> {
  newest = read_save()
  next = if @saved.has_failed { @logbook.joined(@last_seen, newest) } else { newest }
  var numbers = List<PuzzleNumber>()
  for day in 1..=puzzles_in_year {
    number = PuzzleNumber(day)
    is_outplayed = if number == @evening.number {
      next.has_parted_from(@evening, @service)
    } else {
      held = @logbook.moves_in(number)
      is_unsaved = @saved.has_failed and not @last_seen.moves_in(number).starts_with(held)
      is_unsaved and not next.moves_in(number).starts_with(held)
    }

    if is_outplayed { numbers.push(number) }
  }

  numbers
}

// Takes up the saved games in place of those that are outplayed, and saves the rest.
pub fn give_way() {
  _ = save((edit _) => true)
  catch_up()
}

// What the browser holds at this moment. Text that can't be read counts as no save, as in the slot.
fn read_save() -> Logbook {
  text = Storage.get(:local, save_key) else return Logbook()
  json.try_decode<Logbook>(text) else Logbook()
}

pub fn hand_over() {
  if @offer is some(move) { play(move) }
}

pub fn undo() {
  undone = @service.moves.last() else return
  earlier = @service.rewound(@service.moves.size - 1)
  step_to(earlier)
  if undone is :serve(number, _) and @service.moves == earlier.moves { choose(number) }
}

// Puts this ticket up, if it may be served. That isn't a move, so it isn't saved.
pub fn choose(number: Size) {
  if @up == number or not @service.queue.may_serve(number) { return }
  @chosen = number
  @picked = none
}

pub fn choose_cook(cook: Cook) {
  if @service.queue.waiting(cook) is some(number) { choose(number) }
}

// Goes back to how things stood after this many moves, within the same attempt.
pub fn rewind(count: Size) {
  motion.stop()
  keep(@service.rewound(count))
}

pub fn start_over() { begin_attempt() }

// At closing time the game is in the logbook, or a better one is, so there's no need to ask.
pub fn play_again() { begin_attempt() }

// The game as this tab shows it, and as it's saved. Another tab's Undo doesn't change `shown`,
// and its hint changes nothing.
pub data Position {
  shown: Service,
  saved: List<Move>,
  attempt_number: Int,
  outplayed: List<PuzzleNumber>,
}

pub fn position() -> Position {
  (newest, number) = (read_save(), @evening.number)
  Position {
    shown: @service,
    saved: newest.moves_in(number),
    attempt_number: newest.attempt_at(number).number,
    outplayed: outplayed(),
  }
}

pub fn patch_at(point: Point) -> Area? {
  patches.pointed_at(@service.towel, try @ticket, try @patch, point.x, point.y)
}

// Offers this patch, if there is one and it's on the towel.
pub fn pick(area: Area?) {
  if area is some(found) and @bounds.encloses(found) { @picked = found }
}

pub fn nudge(right: Int, down: Int) {
  area = @patch else return
  pick(Area.at(Spot { x: area.left + right, y: area.top + down }, area.width(), area.height()))
}
