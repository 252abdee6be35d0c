// Sends old citation identifiers to their current records.

pub module

import ./src/slots { Position, Slots }

// Any value can be an identifier, including 0.
pub type Id = u64

// A number of identifiers. Slots have 32-bit positions, so a table holds about 2.8 billion at most.
pub type Capacity = slots.Capacity

// Why a request was refused. A refusal never changes an answer.
pub type Refusal =
  | unknown_id(Id)
  | full  // The table has run out of 32-bit numbers for its slots.

Refusal is Shown {
  fn text(self) -> Text {
    match self {
      :unknown_id(id) => "identifier {id} isn't known"
      :full => "the redirect table is full"
    }
  }
}

pub type Table { slots: Slots }

// Makes an empty table with room for `capacity` identifiers. It grows when it needs more.
pub fn Table.new(capacity: Capacity = 0) -> Table { Table { slots: Slots(capacity) } }

// Adds an identifier as a live record. If it's already known, this changes nothing and returns
// false.
pub fn Table.add(edit self, id: Id) -> ignorable Bool fails Refusal {
  if @has(id) { return false }
  if @slots.is_full() { fail :full }
  @slots.insert(id)
  true
}

// Whether an identifier has been added.
pub fn Table.has(self, id: Id) -> Bool { @slots.find(id) is not none }

// The number of known identifiers.
pub fn Table.size(self) -> Size { @slots.size }

// Returns the live record that an identifier leads to, or none if it isn't known. It shortens the
// chain that it follows, so that next time it reads just the identifier's slot and the record's.
pub fn Table.resolve(edit self, id: Id) -> Id? {
  live = @slots.resolve(try @slots.find(id))
  @slots.id_at(live)
}

// Returns the same as `resolve`, for a caller that can't edit the table. It uses the shortcuts that
// are there, and makes none.
pub fn Table.peek(self, id: Id) -> Id? { @slots.id_at(@slots.follow(try @slots.find(id))) }

// Records that two identifiers are the same work. The record that `into` leads to stays live, and
// the one that `duplicate` leads to is redirected there, along with its aliases.
pub fn Table.merge(edit self, duplicate: Id, into: Id) fails Refusal {
  retired = @live_slot(duplicate)
  survivor = @live_slot(into)
  if retired != survivor { @slots.link(retired, survivor) }
}

// An unknown identifier is refused and not added, or a typing mistake could become a live record.
fn Table.live_slot(edit self, id: Id) -> Position fails Refusal {
  at = @slots.find(id) else fail :unknown_id(id)
  @slots.resolve(at)
}
