// The chef's advice. A hint is for one position, and goes away at the next move.
import ../rules/advice { Plan }
import ../rules/service { Move }
import ../words
import ./game
import ./offer
import ./question

// `go_back` has the number of moves to keep, and the ticket that will then be up.
pub type Hint = make(Move) | go_back(moves: Size, ticket: Size)

var given: Hint? = none

pub live hint: Hint? = match @given {
  some(:make(:hand_over(advised))) if offer.patch != advised => none
  some(:make(:serve(ticket, advised))) if offer.up != ticket or offer.patch != advised => none
  else => @given
}

// The patch that the chef speaks of is the one that's marked on the towel.
tested claim if @hint is some(:make(:hand_over(advised))) { offer.patch == advised }

// At a banquet, it's for the cook who is chosen, too.
tested claim if @hint is some(:make(:serve(ticket, advised))) {
  offer.up == ticket and offer.patch == advised
}

// No hint is ever on show to an attempt that counts as unhinted.
tested claim if @hint is not none { game.is_hinted }

pub live is_thinking = ask.running

// The last way through that was found.
var plan: Plan? = none

task forget {
  restart on game.service

  ask.stop()
  @given = none
}

// Starting over with no moves leaves the game as it was, but the hint was for the last attempt.
task forget_with_attempt {
  run while not game.is_hinted

  ask.stop()
  @given = none
}

pub action ask() {
  skip if running

  claim never uses Storage.set except [game.note_hint, game.give_way]

  if game.service.is_over() or follow_plan() { return }

  // Each search holds up the page for a moment, so let it draw in between.
  await sleep(50ms)
  evening = game.evening
  shapes = advice.shapes_for(evening)
  for count in advice.fallbacks(game.service) {
    await sleep(20ms)
    earlier = game.service.rewound(count)
    found = advice.plan_from(evening, earlier, shapes) else continue
    @plan = found
    if follow_plan() { return }

    // The ticket is the one that the player served from there, or is about to.
    ticket = game.service.queue.order.get(earlier.served) else offer.up else return
    if note_hint() { @given = :go_back(count, ticket) }
    return
  }
}

// Shows the plan's next move and chooses its next cook. It returns false if the player is off its
// route, so that a search is needed.
fn follow_plan() -> Bool {
  move = @plan?.next_move(game.evening, game.service) else return false
  if not note_hint() { return true }
  if @plan?.next_ticket(game.service) is some(ticket) { game.choose(ticket) }
  if move is :hand_over(patch) | :serve(_, patch) { game.pick(patch) }
  @given = :make(move)
  true
}

// Returns whether the hint may be shown. Noting it is a save, so if that would drop unsaved moves,
// the player is asked about those instead.
fn note_hint() -> Bool {
  if game.outplayed().is_empty() { return game.note_hint() }
  question.offer_saved_game()
  false
}

// Does as the hint says, and returns false if the player thinks better of it.
pub fn accept() -> Bool {
  // It can take moves back only by `rewind`, which app.stet claims is always agreed to.
  claim never uses Storage.set except [game.play, game.rewind]

  shown = @hint else return false
  match shown {
    :make(move) => game.play(move)
    :go_back(moves, ticket) => {
      detail = words.cost_of_going_back(game.service.moves.size - moves)
      answer = await question.ask("Go back to ticket {ticket + 1}?", detail, "Take back")
      if answer == :no { return false }
      if answer == :yes {
        game.rewind(moves)
        game.choose(ticket)
      }
    }
  }

  @given = none
  true
}
