import ../words
import ./ticket { Cook, Job, Ticket }

// Tickets 0, 3, 6 and 9 are Odile's, 1, 4, 7 and 10 are Bashir's, and the rest are Wen's.
const tickets: List<Ticket> = List.filled_by(12, i => Ticket {
  job: [Job.rim, :board, :coulis][i % 3],
  width: 2,
  height: 1,
  layers: 1,
})

fn after_all(rules: Rules, order: [Size]) -> Queue {
  var queue = Queue(rules, tickets)
  for ticket in order { queue = queue.after(ticket) }

  queue
}

test "an evening's tickets come up one by one" {
  expect after_all(:evening, []).choices() == [0] and after_all(:evening, [0, 1]).choices() == [2]
  expect not after_all(:evening, []).may_serve(12)
}

test "two cooks who run out of patience together go in either order, and before the third" {
  expect after_all(:banquet, [0, 3]).choices() == [1, 2, 6]
  tied = after_all(:banquet, [0, 3, 6])
  expect tied.choices() == [1, 2] and tied.ahead_of(:odile) == [:bashir, :wen]
  expect words.whose_turn(tied) == "Bashir and Wen are out of patience, so Odile must wait."
  expect Cook.all.map(cook => tied.after(2).wait_of(cook)) == [1, 4, 0]
  expect tied.after(2).choices() == [1] and tied.after(1).choices() == [2]
}

// Returns the number of orders in which the rest can be served.
fn try_every_order(queue: Queue) -> Int {
  if queue.order.size == 12 { return 1 }
  expect not queue.choices().is_empty()
  expect Cook.all.all(cook => queue.waiting(cook) is none or queue.wait_of(cook) <= 4)
  queue.choices().sum(ticket => try_every_order(queue.after(ticket)))
}

test "in whatever order a banquet is served, it never stalls and nobody waits more than four" {
  expect try_every_order(Queue(:banquet, tickets)) == 1980
}
