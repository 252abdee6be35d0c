// Sends old citation identifiers to their current records.

pub module

import ./src/slots { Slots }

// Any value can be an identifier, including 0.
pub type Id = u64

// A number of identifiers. Slots have 32-bit positions, so a table holds about 2.8 billion at most.
pub type Capacity = slots.Capacity

// The table has run out of 32-bit numbers for its slots.
pub data Full {}

Full is Shown {
  fn text(self) -> Text { "the redirect table is full" }
}

pub type Table { slots: Slots }

// Makes an empty table with room for `capacity` identifiers. It grows when it needs more.
pub fn Table.new(capacity: Capacity = 0) -> Table { Table { slots: Slots(capacity) } }

// Adds an identifier as a live record. If it's already known, this changes nothing and returns
// false.
pub fn Table.add(edit self, id: Id) -> ignorable Bool fails Full {
  if @has(id) { return false }
  if @slots.is_full() { fail Full {} }
  @slots.insert(id)
  true
}

// Whether an identifier has been added.
pub fn Table.has(self, id: Id) -> Bool { @slots.find(id) is not none }

// The number of known identifiers.
pub fn Table.size(self) -> Size { @slots.size }
