import ./calendar { day_of }
import ./service { replay }
import ./ticket { Cook }

test "every evening of the year can be made, and the chef's route gets through it" {
  set_time_limit(5m)
  number = each(1..=364)
  evening = Evening(number)
  expect evening.tickets.size == day_of(number).tickets
  expect replay(evening.cloth, evening.tickets, evening.route).is_over()
  expect Cook.all.all(cook => evening.tickets.any(ticket => ticket.job.cook == cook))
  expect evening.tickets.all(ticket => ticket.job.is_hot == (ticket.layers >= 2))
}

fn menu(number: EveningNumber) -> List<Text> {
  Evening(number).tickets
    .map(ticket => "{ticket.job.name} {ticket.width}x{ticket.height}/{ticket.layers}")
}

// Saved games and shared links hold only an evening's number, so its tickets mustn't change.
test "an evening's number always gives the same tickets" {
  expect menu(1) == ["coulis 2x2/1", "tin 2x2/2", "glass 3x2/1", "sugar 3x2/2"]
  expect menu(7)[5..] == ["sugar 2x2/2", "board 3x2/1", "pot 2x1/2", "coulis 3x2/1"]
}
