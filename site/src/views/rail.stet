// All of the puzzle's tickets, hung in their numbered order.
import icons { Icon }
import ../art/cooks { Portrait }
import ../rules/ticket { Ticket }
import ../state/game
import ../state/offer
import ../words

pub view Rail() {
  // A narrow window can't show every ticket, so this keeps the current one in sight.
  task follow_current {
    restart on offer.up, game.puzzle.number

    loop {
      await next_draw()
      Window.scroll("rail", (offer.up else game.service.served) * slip_pitch, 0)

      // A phone's height changes as its page scrolls, which mustn't disturb a look along the rail.
      width = Window.size().0
      while Window.size().0 == width { await Window.wait_for(["resize"]) }
    }
  }

  <ol id="rail" class.banquet={game.is_banquet} aria-label="Tickets" tabindex="0">
    for index, ticket in game.puzzle.tickets key index { <Slip index={index} ticket={ticket}/> }
  </ol>
}

// The distance in pixels from one slip to the next, when they're at their narrowest.
const slip_pitch = 132

view Slip(index: Size, ticket: Ticket) {
  live is_served = game.service.queue.order.has(index)
  live is_waiting = game.is_banquet and game.service.queue.waiting(ticket.job.cook) == index

  <li class.served={@is_served} aria-current={if offer.up == index { "step" }}>
    <div class="who">
      <span class="face"><Portrait cook={ticket.job.cook} is_pleased={true}/></span>
      <b>"{index + 1}. {ticket.job.cook.title}"</b>
    </div>
    <div class="need">
      <PatchIcon ticket={ticket}/>
      <div>
        <div class="size">{words.size_of(ticket)}</div>
        if ticket.job.is_hot {
          <div class="hot"><Icon name={icons.flame}/>"{ticket.layers} layers"</div>
        }
      </div>
    </div>
    <div class="mess">
      <b>{ticket.job.mess.title}</b>
      <small>
        if game.service.dries_in(index) is some(left)
            and (left == 0 or not game.service.is_over()) {
          {words.drying(left)}
        } else {
          {words.habits_of(ticket.job)}
        }
      </small>
    </div>
    if @is_served { <span class="stamp">"Served"</span> }
    if @is_waiting {
      <button
        class="plain waiting"
        aria-label="Waiting: choose ticket {index + 1}"
        disabled={not game.service.queue.may_serve(index)}
        on.click={game.choose(index)}
      >
        <span>"Waiting"</span>
      </button>
    }
  </li>
}

view PatchIcon(ticket: Ticket) {
  <svg width={9 * ticket.width} height={9 * ticket.height} aria-hidden="true">
    for y in 0..ticket.height {
      for x in 0..ticket.width {
        <rect x={9 * x} y={9 * y} width="8" height="8" rx="1" fill={ticket.job.mess.color}/>
      }
    }
  </svg>
}
