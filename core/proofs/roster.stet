// What a change to one value leaves alone. None of this is compiled.
part of roster

// How many values pass a test.
pub spec fn Roster.count(self, test: fn(T) -> Bool) -> Int {
  @slots.count(slot => slot is :taken(_, value) and test(value))
}

// Whether a ticket has been given out, even if its value has since been removed.
pub spec fn Roster.has_issued(self, ticket: Ticket) -> Bool {
  ticket.roster_id == @id and ticket.serial <= @last_serial
}

// Whether two rosters have the same values under the same tickets, except perhaps for one.
pub spec fn Roster.agrees_except(self, before: Roster<T>, ticket: Ticket) -> Bool {
  ticket.roster_id == @id == before.id
    and ticket.slot < @slots.size
    and before.slots.size <= @slots.size
    and every i, slot in @slots {
      if i == ticket.slot {
        is_for(slot, ticket) and (i >= before.slots.size or is_for(before.slots[i], ticket))
      } else if i < before.slots.size {
        identical(slot, before.slots[i])
      } else {
        slot is :vacant(_)
      }
    }
}

// Whether no other ticket has this slot.
spec fn is_for<T: Owned>(slot: Slot<T>, ticket: Ticket) -> Bool {
  if slot is :taken(serial, _) { serial == ticket.serial } else { true }
}

pub proof fn count_follows<T: Owned>(
  before: Roster<T>,
  after: Roster<T>,
  ticket: Ticket,
  test: fn(T) -> Bool,
) {
  require after.agrees_except(before, ticket)
  claim after.count(test) - Int(after.get(ticket) is some(value) and test(value))
    == before.count(test) - Int(before.get(ticket) is some(value) and test(value))

  first_slots_follow(before, after, ticket, test, after.slots.size)
}

proof fn first_slots_follow<T: Owned>(
  before: Roster<T>,
  after: Roster<T>,
  ticket: Ticket,
  test: fn(T) -> Bool,
  end: Int,
) {
  spec now = after.slots[..end].count(slot => slot is :taken(_, value) and test(value))
  spec was = before.slots[..min(end, before.slots.size)].count(
    slot => slot is :taken(_, value) and test(value)
  )

  require after.agrees_except(before, ticket), 0 <= end <= after.slots.size
  decreases end

  claim now - Int(ticket.slot < end and after.get(ticket) is some(value) and test(value))
    == was - Int(ticket.slot < end and before.get(ticket) is some(value) and test(value))

  if end > 0 { first_slots_follow(before, after, ticket, test, end - 1) }
}
