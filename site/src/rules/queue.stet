// Whose turn it is. An evening's tickets come up one by one, and at a banquet the player chooses.
// A ticket goes by its place in the list, which is one less than the number that's shown.
import ./ticket { Cook, Ticket }

pub type Rules = evening | banquet

// At a banquet, a cook who has waited this many hand-overs won't wait for another.
pub const patience = 3

// `order` has the tickets that have been served, the earliest first.
pub type Queue {
  pub readonly rules: Rules,
  pub readonly tickets: List<Ticket>,
  pub readonly order: List<Size>,
}
  // No ticket is served twice.
  claim @order.all_distinct(ticket => ticket) and every ticket in @order { ticket < @tickets.size }
  claim @order.size <= @tickets.size
  claim if @rules == :evening {
    every turn, ticket in @order { ticket == turn }
  }

pub fn Queue.new(rules: Rules, tickets: [Ticket]) -> Queue {
  claim result.rules == rules and result.tickets == tickets and result.order.is_empty()

  Queue { rules, tickets, order: [] }
}

pub fn Queue.cook_of(self, ticket: Size) -> Cook { @tickets[ticket].job.cook }

// The tickets that haven't been served, the lowest first.
pub fn Queue.unserved(self) -> List<Size> {
  claim every ticket: Size {
    result.has(ticket) == (ticket < @tickets.size and not @order.has(ticket))
  }

  List.filled_by(@tickets.size, ticket => Size(ticket)).filter(ticket => not @order.has(ticket))
}

// It's the first of its cook's tickets that hasn't been served.
spec fn Queue.is_waiting(self, ticket: Size) -> Bool {
  ticket < @tickets.size and not @order.has(ticket) and every earlier in 0..ticket {
    @order.has(earlier) or @tickets[earlier].job.cook != @tickets[ticket].job.cook
  }
}

// The cook's waiting ticket, or none if they've had them all.
pub fn Queue.waiting(self, cook: Cook) -> Size? {
  claim every ticket: Size {
    (result == ticket) == (@is_waiting(ticket) and @tickets[ticket].job.cook == cook)
  }

  claim (result is none)
    == every left, ticket in @tickets { @order.has(left) or ticket.job.cook != cook }

  for ticket in 0..@tickets.size {
    if @cook_of(ticket) == cook and not @order.has(ticket) { return ticket }
  }

  none
}

// The number of hand-overs since the cook's last, or since the start.
pub fn Queue.wait_of(self, cook: Cook) -> Size {
  claim result <= @order.size
  claim every turn in @order.size - result..@order.size { @tickets[@order[turn]].job.cook != cook }
  claim result == @order.size or @tickets[@order[@order.size - result - 1]].job.cook == cook

  last = @order.find_last_where(ticket => @cook_of(ticket) == cook) else return @order.size
  @order.size - 1 - last
}

// The cooks who have run out of patience, and have waited longer than this one.
pub fn Queue.ahead_of(self, cook: Cook) -> List<Cook> {
  claim every other: Cook {
    result.has(other)
      == (@waiting(other) is not none and @wait_of(other) >= 3 and @wait_of(other) > @wait_of(cook))
  }

  Cook.all.filter(other => {
    wait = @wait_of(other)
    @waiting(other) is not none and wait >= patience and wait > @wait_of(cook)
  })
}

// At a banquet, any waiting ticket may be served. But while a cook with a ticket left has waited
// three or more, it has to be that of a cook with a ticket left who has waited as long as any.
pub spec fn Queue.is_in_turn(self, ticket: Size) -> Bool {
  if @rules == :evening { return ticket == @order.size and ticket < @tickets.size }
  is_urgent = any left, unserved in @tickets {
    not @order.has(left) and @wait_of(unserved.job.cook) >= 3
  }

  @is_waiting(ticket)
    and if is_urgent {
      every left, unserved in @tickets {
        @order.has(left) or @wait_of(unserved.job.cook) <= @wait_of(@tickets[ticket].job.cook)
      }
    }
}

pub fn Queue.may_serve(self, ticket: Size) -> Bool {
  claim result == @is_in_turn(ticket)

  cook = @tickets.get(ticket)?.job.cook else return false
  match @rules {
    :evening => ticket == @order.size
    :banquet => @waiting(cook) == ticket and @ahead_of(cook).is_empty()
  }
}

// The tickets that may be served now, the lowest first.
pub fn Queue.choices(self) -> List<Size> {
  claim every ticket: Size { result.has(ticket) == @is_in_turn(ticket) }

  // The cooks never block each other: someone may be served until everyone has been.
  claim result.is_empty() == (@order.size == @tickets.size)

  proof the_last_hand_over_serves_the_last_ticket(self)
  proof the_longest_wait_is_in_turn(self)
  choices = @unserved().filter(ticket => @may_serve(ticket))
  prove every ticket: Size { choices.has(ticket) == @may_serve(ticket) }
  prove if @rules == :evening and @order.size < @tickets.size { choices.has(@order.size) }

  choices
}

// A game is over after as many hand-overs as it has tickets, so this says that none is left out.
pub proof fn the_last_hand_over_serves_the_last_ticket(queue: Queue) {
  spec count = queue.tickets.size
  claim (queue.order.size == count) == every ticket, _ in queue.tickets { queue.order.has(ticket) }

  pigeonhole_in_range(queue.order, ticket => ticket, 0, count)
  if every ticket, _ in queue.tickets { queue.order.has(ticket) } {
    pigeonhole(range_list(0, count), ticket => Size(ticket), queue.order)
  }
}

proof fn the_longest_wait_is_in_turn(queue: Queue) {
  claim if queue.rules == :banquet and any left, _ in queue.tickets { not queue.order.has(left) } {
    any cook: Cook {
      queue.waiting(cook) is some(ticket) and queue.may_serve(ticket)
    }
  }
}

// The queue once this ticket has been served.
pub fn Queue.after(self, ticket: Size) -> Queue {
  require @may_serve(ticket)
  claim result.rules == @rules and result.tickets == @tickets and result.order == @order + [ticket]

  proof pigeonhole_in_range(@order + [ticket], served => served, 0, @tickets.size)
  Queue { ..copy self, order: copy @order + [ticket] }
}
