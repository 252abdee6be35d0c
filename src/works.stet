// Keeps each slot's link and shortcut in step with the merges.
//
// An alias's link is the merge that retired it, and leads on to that merge's `into`. Lookups never
// rewrite a link. Its shortcut takes one of two forms:
// - In a small work it's the live record's identifier, so a lookup reads nothing but the slot. A
//   merge or an undo rewrites the few that it affects. The work's merges are chained together, and
//   its live record's link is the last of them.
// - In a large work it's a stamp, under which the live record and the merges are filed, so the
//   record can change without visiting a slot. If too many aliases would need another stamp, theirs
//   expires instead. Lookups then follow the links, and restamp the slots on the way. A live
//   record's own shortcut is always current.
part merging, undoing

import ./history { Entry, History, Number, Piece, Seam, lookahead }
import ./slots { Capacity, Position, Shortcut, Slots, batch_size }
import ./stamps { Stamps }

// Tests lower these to reach every path.
pub data Limits {
  // These two count merges, and change no answer.
  small_work: Int where 0 <= it < 100 = 15,
  restamped_at_once: Size = 4096,
  // The table is full once it has this many.
  identifiers: Capacity = slots.max_capacity,
  merges: Number = u32.max_value(),
}

pub type Works { slots: Slots, pub readonly history: History, stamps: Stamps, limits: Limits }

// A live record, and its slot until the next identifier is added.
pub type Record { pub readonly id: u64, at: Position }

pub fn Works.new(capacity: Capacity, limits: Limits) -> Works {
  Works { slots: Slots(capacity), history: History(), stamps: Stamps(), limits }
}

pub fn Works.size(self) -> Size { @slots.size }
pub fn Works.can_add(self) -> Bool { @slots.size < @limits.identifiers }
pub fn Works.can_merge(self) -> Bool { @history.size() < @limits.merges }
pub fn Works.has(self, id: u64) -> Bool { @slots.find(id) is not none }

// Adds a live record, or returns false if its identifier is already known.
pub inline fn Works.add(edit self, id: u64) -> Bool {
  if Shortcut(id).is_direct() { @slots.add(id, Shortcut(id)) } else { @add_stamped(id) }
}

fn Works.add_stamped(edit self, id: u64) -> Bool {
  if @has(id) { return false }
  stamp = @stamps.issue()
  @stamps.file(stamp, Piece { live: id, merges: [] })
  @slots.add(id, stamp)
}

// Takes one step along an alias's link.
fn Works.next(self, at: Position) -> Position { @slots.at(@history.entry(@slots.link(at)).into) }

// Returns the first slot along the links whose shortcut is current, and where that leads.
fn Works.follow(self, start: Position) -> (Position, u64) {
  claim @stamps.target(@slots.shortcut(result.0)) == result.1

  var at = start
  loop {
    if @stamps.target(@slots.shortcut(at)) is some(live) { return (at, live) }
    at = @next(at)
  }
}

// Returns the live record that a slot leads to, and gives each slot on the way a current shortcut.
fn Works.shorten(edit self, start: Position) -> u64 {
  claim @slots.differs_only_in_shortcuts(old @slots) and identical(@history, old @history)

  (end, live) = @follow(start)
  var at = start
  while at != end {
    @slots.set_shortcut(at, @slots.shortcut(end))
    at = @next(at)
  }

  live
}

inline fn Works.resolve_slot(edit self, at: Position) -> u64 {
  @stamps.target(@slots.shortcut(at)) else @shorten(at)
}

pub inline fn Works.peek(self, id: u64) -> u64? { @slots.record_nearby(id) else @peek_further(id) }

fn Works.peek_further(self, id: u64) -> u64? { @follow(try @slots.find(id)).1 }

pub inline fn Works.resolve(edit self, id: u64) -> u64? {
  claim @slots.differs_only_in_shortcuts(old @slots) and identical(@history, old @history)

  @slots.record_nearby(id) else @resolve_further(id)
}

fn Works.resolve_further(edit self, id: u64) -> u64? { @resolve_slot(try @slots.find(id)) }

// Resolves an identifier that's known to be in the table.
pub fn Works.live_id(edit self, id: u64) -> u64 { @resolve_slot(@slots.at(id)) }

pub fn Works.resolve_all(edit self, ids: [u64]) -> List<u64?> {
  // For just a few, clearing the scratch space would cost more than it saves.
  if ids.size < 12 { return ids.map(id => @resolve(id)) }
  var answers = List<u64?>.filled(ids.size, none), skipped = [u16(0); batch_size]
  for start in 0..ids.size by batch_size {
    end = min(start + batch_size, ids.size)
    count = @slots.shortcuts_nearby(ids[start..end], edit answers[start..end], edit skipped)
    for i in skipped[..count] { @slots.prefetch_overflow(ids[start + i]) }
    for i in skipped[..count] { answers[start + i] = @resolve_further(ids[start + i]) }
  }

  answers
}

// Starts loading what a merge of this identifier will need.
pub inline fn Works.prefetch(self, id: u64) {
  @slots.prefetch(id)
  @slots.prefetch_link(id)
}

pub inline fn Works.record(edit self, id: u64) -> Record? {
  at = try @slots.find(id)
  live = @resolve_slot(at)
  if live == id { return Record { id, at } }
  @slots.prefetch_link(live)
  Record { id: live, at: @slots.at(live) }
}

// Visits the merges of an identifier's work, in no particular order. Returns false if it's unknown.
pub inline fn Works.each_merge(self, id: u64, visit: fn(Number, Entry)) -> Bool {
  @slots.prefetch_link(id)
  live = @peek(id) else return false
  @slots.prefetch_link(live)
  at = @slots.at(live)
  if @slots.shortcut(at).is_direct() {
    @history.each_chained(@slots.link(at), visit)
  } else {
    @history.each_listed(@stamps.work(@slots.shortcut(at)).merges, visit)
  }

  true
}

inline fn redirect(edit table: Slots, entry: Entry, to: Shortcut) {
  if entry.status.retires { table.set_shortcut(table.at(entry.retired), to) }
}

// Gives another shortcut to each record that these merges retired.
fn Works.redirect_all(edit self, merges: [Number], to: Shortcut) {
  for batch in merges.chunks(4 * lookahead) {
    @history.each_listed(batch, (_, entry) => @slots.prefetch(entry.retired))
    for number in batch { redirect(edit @slots, @history.entry(number), to) }
  }
}

// Takes a work's merges from where they're filed. If it has a stamp, that expires.
fn Works.take_work(edit self, record: Record) -> Piece {
  shortcut = @slots.shortcut(record.at)
  if shortcut.is_direct() {
    merges = @history.unchain(@slots.link(record.at), proof_only([]))
    return Piece { live: record.id, merges }
  }

  @stamps.take_work(shortcut)
}

fn Works.file_large(edit self, take work: Piece, stamp: Shortcut) {
  @slots.set_shortcut(@slots.at(work.live), stamp)
  @stamps.file(stamp, work)
}
