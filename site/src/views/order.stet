// The cook who's waiting, what they need, and the button that hands them the towel.
import icons { Icon }
import ../art/cooks { Portrait }
import ../rules/patches
import ../rules/ticket { Ticket }
import ../state/game
import ../state/offer
import ../words
import ./pass { Pass }

pub view Order(number: Size, ticket: Ticket) {
  live cook = ticket.job.cook
  live spots = offer.patch.map(patch => patch.spots()) else []
  live stained = @spots.count(spot => patches.is_stained(game.service.towel, spot))
  live thin = @spots.count(spot => patches.is_thin(game.service.towel, spot, ticket))

  live spoiled = offer.move.map(move => game.service.spoiled_by(move).size) else 0

  <section class="order paper" class.banquet={game.is_banquet} aria-label="The order">
    if game.is_banquet { <Pass/> }
    <div class="cook">
      <span class="face"><Portrait cook={@cook} is_pleased={offer.can_hand_over}/></span>
      <hgroup aria-live="polite">
        <h2>{@cook.title}</h2>
        <p>"Ticket {number + 1} of {game.puzzle.tickets.size}, {@cook.station}"</p>
      </hgroup>
    </div>
    <blockquote>"“{words.plea(ticket.job)}”"</blockquote>
    <ul class="needs">
      <Need is_met={offer.patch is not none and @stained == 0}>
        "A clean patch, {words.size_of(ticket)}"
      </Need>
      if ticket.job.is_hot {
        <Need is_met={offer.patch is not none and @thin == 0}>
          "At least {ticket.layers} layers thick"
        </Need>
      }
    </ul>
    <p class="leaves">{words.warning_about(ticket.job)}</p>
    <footer>
      <p class="verdict" role="status">
        {words.verdict(offer.patch is not none, @stained, @thin, @spoiled)}
      </p>
      <button
        class="primary"
        disabled={not offer.can_hand_over}
        on.click={if event.click_count < 2 { offer.hand_over() }}
      >
        "Hand it to {@cook.title}"
      </button>
    </footer>
  </section>
}

view Need(is_met: Bool, children: view()) {
  <li class.met={is_met}>
    <Icon name={if is_met { icons.circle_check } else { icons.circle_x }}/>
    <span>children()</span>
  </li>
}
