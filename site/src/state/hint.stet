// The chef's advice. A hint is for one position, and goes away at the next move.
import ../rules/advice { Plan }
import ../rules/service { Move }
import ./game
import ./offer
import ./question

// `go_back` has the number of moves to keep, and the ticket that will then be up.
pub type Hint = make(Move) | go_back(moves: Size, ticket: Size)

var given: Hint? = none

pub live hint: Hint? = match @given {
  some(:make(:hand_over(advised))) if offer.patch != advised => none
  some(:make(:serve(ticket, advised))) if offer.up != ticket or offer.patch != advised => none
  else => @given
}

// The patch that the chef speaks of is the one that's marked on the towel.
tested claim if @hint is some(:make(:hand_over(advised))) { offer.patch == advised }

// At a banquet, it's for the cook who is chosen, too.
tested claim if @hint is some(:make(:serve(ticket, advised))) {
  offer.up == ticket and offer.patch == advised
}

// No hint is ever on show to an attempt that counts as unhinted.
tested claim if @hint is not none { game.is_hinted }

pub live is_thinking = ask.running

// The last way through that was found.
var plan: Plan? = none

task withdraw_at_move {
  restart on game.service

  withdraw()
}

// Starting over with no moves leaves the game as it was, but the hint was for the last attempt.
task withdraw_with_attempt {
  run while not game.is_hinted

  withdraw()
}

fn withdraw() {
  ask.stop()
  @given = none
}

pub action ask() {
  skip if running

  claim never uses Storage.set except [game.note_hint, game.give_way]

  if game.service.is_over() { return }
  if planned_move() is some(move) { return give_or_ask(:make(move)) }

  // Each search holds up the page for a moment, so let it draw in between.
  await sleep(50ms)
  puzzle = game.puzzle
  shapes = advice.shapes_for(puzzle)
  for count in advice.fallbacks(game.service) {
    await sleep(20ms)
    earlier = game.service.rewound(count)
    found = advice.plan_from(puzzle, earlier, shapes) else continue
    @plan = found
    if planned_move() is some(move) { return give_or_ask(:make(move)) }

    // The ticket is the one that the player served from there, or is about to.
    ticket = game.service.queue.order.get(earlier.served) else offer.up else return
    return give_or_ask(:go_back(count, ticket))
  }
}

// It's none if the player is off the plan's route, so that a search is needed.
fn planned_move() -> Move? { @plan?.next_move(game.puzzle, game.service) }

// A hint is saved before it's shown. If that save would drop unsaved moves, the player is asked
// about those instead, and gets no hint.
fn give_or_ask(found: Hint) {
  if not game.outplayed().is_empty() { return question.ask_to_give_way() }
  if not game.note_hint() { return }
  if found is :make(move) {
    if @plan?.next_ticket(game.service) is some(ticket) { game.choose(ticket) }
    if move is :hand_over(patch) | :serve(_, patch) { game.pick(patch) }
  }

  @given = found
}

// Does as the hint says, and returns false if the player thinks better of it.
pub fn accept() -> Bool {
  // It can take moves back only by `rewind`, which app.stet claims is always agreed to.
  claim never uses Storage.set except [game.play, game.rewind]

  shown = @hint else return false
  match shown {
    :make(move) => game.play(move)
    :go_back(moves, ticket) => if await question.ask_to_go_back(moves, ticket) == :no {
      return false
    }
  }

  @given = none
  true
}
