// A removal picks any ticket that has been given out, even one that's already removed.
type Step = add(u8) | remove(u8)

test "a ticket finds its own value until it's removed, and nothing after" (steps: List<Step>) {
  var roster = Roster<u8>.new(), tickets = List<Ticket>(), model = List<u8?>()
  for step in steps {
    match step {
      :add(value) => {
        tickets.push(roster.add(value))
        model.push(value)
      }
      :remove(pick) => if tickets.size > 0 {
        roster.remove(tickets[Int(pick) % tickets.size])
        model[Int(pick) % tickets.size] = none
      }
    }
  }

  for i, ticket in tickets { expect roster.get(ticket) == model[i] }
  expect roster.sum(value => value) == model.sum(value => Int(value else 0))
}

test "slots are used again" {
  var roster = Roster<Int>.new()
  for _ in 0..10 {
    tickets = List.filled_by(3, n => roster.add(n))
    for ticket in tickets { roster.remove(ticket) }
  }

  expect roster.capacity() == 4
}
