// Values that come and go, each under a ticket that's never given out again. A ticket finds
// nothing in a roster with a different id.

part proofs/roster

pub type Ticket { roster_id: Int, slot: Size, serial: Int }

Ticket is Equal

// The vacant slots form a linked list.
type Slot<T: Owned> = vacant(Size?) | taken(Int, T)

pub type Roster<T: Owned> {
  pub readonly id: Int,
  slots: List<Slot<T>>,
  first_vacant: Size?,
  last_serial: Int,
}
  claim every pub method except [get] { @id == old @id and @last_serial >= old @last_serial }

pub fn Roster.new(id: Int = 0) -> Roster<T> {
  claim result.id == id and result.capacity() == 0

  Roster { id, slots: [], first_vacant: none, last_serial: 0 }
}

// How many slots have been allocated, whether or not they're in use.
pub fn Roster.capacity(self) -> Size { @slots.size }

pub fn Roster.add(edit self, take value: T) -> Ticket {
  claim (old self).get(result) is none and identical(@get(result), some(value))
  claim @agrees_except(old self, result)
  claim @has_issued(result) and not (old self).has_issued(result)

  slot = @first_vacant else { @grow() }
  :vacant(next) = @slots[slot] else panic("only vacant slots are linked")
  @first_vacant = next
  @last_serial += 1
  @slots[slot] = :taken(@last_serial, value)
  Ticket { roster_id: @id, slot, serial: @last_serial }
}

// Doubles the slots, and returns the first new one. A list that grew by itself would have spare
// capacity that the memory account couldn't see.
fn Roster.grow(edit self) -> Size {
  claim @slots.size >= old @slots.size and @id == old @id and @last_serial == old @last_serial
  claim every i, slot in @slots {
    if i < old @slots.size { identical(slot, (old @slots)[i]) } else { slot is :vacant(_) }
  }

  first = @slots.size
  end = max(1, 2 * first)
  @slots.reserve_exact(end - first)
  for next in first + 1..end { @slots.push(:vacant(next)) }
  @slots.push(:vacant(none))
  first
}

pub fn Roster.get(self, ticket: Ticket) -> edit T? {
  if ticket.roster_id != @id { return none }
  if edit (try @slots.get(ticket.slot)) is :taken(serial, value) and serial == ticket.serial {
    value
  } else {
    none
  }
}

pub fn Roster.remove(edit self, ticket: Ticket) {
  claim @get(ticket) is none
  claim if (old self).get(ticket) is not none { @agrees_except(old self, ticket) }

  if @get(ticket) is none { return }
  @slots[ticket.slot] = :vacant(@first_vacant)
  @first_vacant = ticket.slot
}

pub fn Roster.sum(self, amount: fn(T) -> Int) -> Int {
  @slots.sum(slot => if slot is :taken(_, value) { amount(value) } else { 0 })
}
