// The flat table: identifiers in open-addressed slots, found by linear probing. Nothing is ever
// removed, so there are no tombstones.
//
// Each slot has a link, which is the redirect that its merge made, and a shortcut to a record
// further along its links. Lookups only ever rewrite shortcuts, so a link can still be cut when its
// merge is undone. The records beyond a cut then move on to a new generation, which expires every
// shortcut to them without visiting any.
import splitmix

// A slot's place in the table. It changes when the table grows.
pub type Position = u32

// This is never a slot's position, so it can mark a slot that's vacant, and no identifier has to be
// reserved for that.
const nowhere: Position = 0xffff_ffff

// The most identifiers whose slots all have a Position.
pub const max_capacity = (Int(nowhere) - 1) / 3 * 2

pub type Capacity = Int where 0 <= it <= max_capacity

// It can be followed only while `stamp` is its target's generation. A live record's shortcut is to
// itself, and is always current.
type Shortcut { target: Position, stamp: u32 }

// The half of a slot that most lookups need. Four of these fit in a cache line.
type Slot { id: u64, shortcut: Shortcut }

// The other half, which a lookup reads only if the shortcut is out of date. A live record is its
// own parent. `last_merge` is the number of the newest merge that the record survived, or 0.
type Link { parent: Position, generation: u32 = 0, last_merge: u32 = 0 }

const vacant = Slot { id: 0, shortcut: Shortcut { target: nowhere, stamp: 0 } }

fn Slot.is_vacant(self) -> Bool { @shortcut.target == nowhere }

pub type Slots { slots: List<Slot>, links: List<Link>, capacity: Capacity, pub readonly size: Size }

// At least a third of the slots stay vacant, so a probe is short and always ends.
pub fn Slots.new(capacity: Capacity) -> Slots {
  count = capacity + capacity / 2 + 1
  links = List.filled(count, Link { parent: nowhere })
  Slots { slots: List.filled(count, vacant), links, capacity, size: 0 }
}

// Returns where the probe for an identifier starts.
fn Slots.home(self, id: u64) -> Position { Position(splitmix.mix(id).mul_high(u64(@slots.size))) }

// Returns the identifier's slot, or else the vacant one where it belongs.
fn Slots.probe(self, id: u64) -> Position {
  var at = @home(id)
  while @slots[at].id != id and not @slots[at].is_vacant() {
    at = if at == @slots.size - 1 { 0 } else { at + 1 }
  }

  at
}

pub fn Slots.find(self, id: u64) -> Position? {
  // One identifier is never mistaken for another, or for a vacant slot.
  claim if result is some(found) { @slots[found].id == id and not @slots[found].is_vacant() }

  at = @probe(id)
  if @slots[at].is_vacant() { none } else { at }
}

// Returns the slot of an identifier that's known to be in the table.
pub fn Slots.at(self, id: u64) -> Position { @find(id) else panic("no identifier is ever removed") }

pub fn Slots.id_at(self, at: Position) -> u64 { @slots[at].id }
pub fn Slots.last_merge(self, at: Position) -> u32 { @links[at].last_merge }
pub fn Slots.set_last_merge(edit self, at: Position, number: u32) { @links[at].last_merge = number }

pub fn Slots.is_full(self) -> Bool { @size == max_capacity }

// Adds a live record. The caller has checked that its identifier isn't in the table.
pub fn Slots.insert(edit self, id: u64) {
  require not @is_full()

  if @size == @capacity { @grow() }
  at = @probe(id)
  @slots[at] = Slot { id, shortcut: Shortcut { target: at, stamp: 0 } }
  @links[at] = Link { parent: at }
  @size += 1
}

// Doubles the capacity, and keeps every link and shortcut.
fn Slots.grow(edit self) {
  var grown = Slots(min(2 * @capacity + 1, max_capacity))
  var moved_to = List.filled(@slots.size, nowhere)
  for before, slot in @slots {
    if slot.is_vacant() { continue }
    at = grown.probe(slot.id)
    grown.slots[at] = slot
    moved_to[before] = at
  }

  for before, at in moved_to {
    if at == nowhere { continue }
    grown.slots[at].shortcut.target = moved_to[@slots[before].shortcut.target]
    grown.links[at] = Link { ..@links[before], parent: moved_to[@links[before].parent] }
  }

  grown.size = @size
  self = grown
}

fn Slots.is_live(self, at: Position) -> Bool { @slots[at].shortcut.target == at }

// Whether a slot's shortcut is current and ends at a live record, which is so exactly when its
// target has the same shortcut.
fn Slots.is_direct(self, at: Position) -> Bool {
  shortcut = @slots[at].shortcut
  @slots[shortcut.target].shortcut == shortcut
}

// Takes one step toward the live record, by the shortcut unless that has expired.
fn Slots.next(self, at: Position) -> Position {
  Shortcut { target, stamp } = @slots[at].shortcut
  if @links[target].generation == stamp { target } else { @links[at].parent }
}

// Returns the live record that a slot leads to.
pub fn Slots.follow(self, start: Position) -> Position {
  claim @is_live(result)

  if @is_direct(start) { return @slots[start].shortcut.target }
  var at = start
  while not @is_live(at) { at = @next(at) }
  at
}

// Returns the same as `follow`, and gives each slot on the way a shortcut to it.
pub inline fn Slots.resolve(edit self, start: Position) -> Position {
  claim @is_live(result)
  claim @links == old @links
  claim @slots.size == old @slots.size and every i, slot in @slots { slot.id == (old @slots)[i].id }

  if @is_direct(start) { @slots[start].shortcut.target } else { @shorten(start) }
}

// Resolves an identifier that's known to be in the table.
pub fn Slots.live_id(edit self, id: u64) -> u64 {
  live = @resolve(@at(id))
  @id_at(live)
}

// How many lookups wait for memory at the same time.
const batch_size = 64

// In a large table, a lookup mostly waits for two cache misses. So each pass over a batch starts
// loading what the next pass will read.
pub fn Slots.resolve_all(edit self, ids: [u64]) -> List<u64?> {
  var answers = List<u64?>(), found = [nowhere; batch_size]
  answers.reserve(ids.size)
  for batch in ids.chunks(batch_size) {
    for id in batch {
      home = @home(id)
      @slots.prefetch(home)
      @slots.prefetch(Int(home) + 2)  // A probe often runs on into the next cache line.
    }

    for i, id in batch {
      found[i] = @probe(id)
      @slots.prefetch(@slots[found[i]].shortcut.target)
    }

    for at in found[..batch.size] {
      if @slots[at].is_vacant() {
        answers.push(none)
      } else {
        live = @resolve(at)
        answers.push(@id_at(live))
      }
    }
  }

  answers
}

fn Slots.shorten(edit self, start: Position) -> Position {
  live = @follow(start)
  var at = start
  while at != live {
    next = @next(at)
    @slots[at].shortcut = @slots[live].shortcut
    at = next
  }

  live
}

// Redirects one live record to another. Neither leads anywhere yet, so this can't close a loop.
pub fn Slots.link(edit self, retired: Position, survivor: Position) {
  require retired != survivor, @is_live(retired), @is_live(survivor)

  @links[retired].parent = survivor
  @slots[retired].shortcut = @slots[survivor].shortcut
}

// Makes a record live again. Links are cut from the live end, and once a parent has lost all that
// it's going to, the caller has to expire the shortcuts to it.
pub fn Slots.cut(edit self, retired: Position) {
  require not @is_live(retired), @is_live(@links[retired].parent)

  @links[retired].parent = retired
  @slots[retired].shortcut = Shortcut { target: retired, stamp: @links[retired].generation }
}

// An undo calls this at most once for a record, and there are fewer than 2^32 merges to undo, so a
// generation can't overflow.
pub fn Slots.expire_shortcuts_to(edit self, live: Position) {
  require @is_live(live)

  @links[live].generation += 1
  @slots[live].shortcut.stamp = @links[live].generation
}
