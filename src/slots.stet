// The flat table: identifiers in open-addressed slots, found by linear probing. Nothing is ever
// removed, so there are no tombstones.
import splitmix

// A slot's place in the table. It changes when the table grows.
pub type Position = u32

// This is never a slot's position, so it can mark a slot that's vacant, and no identifier has to be
// reserved for that.
const nowhere: Position = 0xffff_ffff

// The most identifiers whose slots all have a Position.
pub const max_capacity = (Int(nowhere) - 1) / 3 * 2

pub type Capacity = Int where 0 <= it <= max_capacity

type Slot { id: u64, target: Position }

const vacant = Slot { id: 0, target: nowhere }

fn Slot.is_vacant(self) -> Bool { @target == nowhere }

pub type Slots { slots: List<Slot>, capacity: Capacity, pub readonly size: Size }

// At least a third of the slots stay vacant, so a probe is short and always ends.
pub fn Slots.new(capacity: Capacity) -> Slots {
  count = capacity + capacity / 2 + 1
  Slots { slots: List.filled(count, vacant), capacity, size: 0 }
}

// Returns where the probe for an identifier starts.
fn Slots.home(self, id: u64) -> Position { Position(splitmix.mix(id).mul_high(u64(@slots.size))) }

// Returns the identifier's slot, or else the vacant one where it belongs.
fn Slots.probe(self, id: u64) -> Position {
  var at = @home(id)
  while @slots[at].id != id and not @slots[at].is_vacant() {
    at = if at == @slots.size - 1 { 0 } else { at + 1 }
  }

  at
}

pub fn Slots.find(self, id: u64) -> Position? {
  // One identifier is never mistaken for another, or for a vacant slot.
  claim if result is some(found) { @slots[found].id == id and not @slots[found].is_vacant() }

  at = @probe(id)
  if @slots[at].is_vacant() { none } else { at }
}

pub fn Slots.is_full(self) -> Bool { @size == max_capacity }

// Adds a live record. The caller has checked that its identifier isn't in the table.
pub fn Slots.insert(edit self, id: u64) {
  require not @is_full()

  if @size == @capacity { @grow() }
  at = @probe(id)
  @slots[at] = Slot { id, target: at }
  @size += 1
}

fn Slots.grow(edit self) {
  var grown = Slots(min(2 * @capacity + 1, max_capacity))
  for slot in @slots {
    if slot.is_vacant() { continue }
    at = grown.probe(slot.id)
    grown.slots[at] = Slot { id: slot.id, target: at }
  }

  grown.size = @size
  self = grown
}
