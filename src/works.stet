// Keeps each slot's link and shortcut in step with the merges.
//
// An alias's link is the merge that retired it, and leads on to that merge's `into`. Lookups never
// rewrite a link. Its shortcut takes one of two forms:
// - In a small work it's the live record's identifier, so a lookup reads nothing but the slot. A
//   merge or an undo rewrites the few that it affects. The work's merges are chained together, and
//   its live record's link is the last of them.
// - In a large work it's a stamp, under which the live record and the merges are filed, so the
//   record can change without visiting a slot. If too many aliases would need another stamp, theirs
//   expires instead. Lookups then follow the links, and restamp the slots on the way. A live
//   record's own shortcut is always current.
import hint
import ./history { Entry, History, Number, lookahead }
import ./replay { Piece, Seam }
import ./slots { Capacity, Position, Shortcut, Slots, batch_size }

// Both count merges. They change no answer, and tests lower them to reach every path.
pub data Limits { small_work: Int where 0 <= it < 100 = 15, restamped_at_once: Size = 4096 }

// A stamp is used again only if every slot that had it was rewritten.
type Stamp = expired | current(Piece)

pub type Works {
  slots: Slots,
  pub readonly history: History,
  stamps: List<Stamp>,
  unused_stamps: List<Shortcut>,
  limits: Limits,
}

// A live record, and its slot until the next identifier is added.
pub type Record { pub readonly id: u64, at: Position }

pub fn Works.new(capacity: Capacity, limits: Limits) -> Works {
  Works { slots: Slots(capacity), history: History(), stamps: [], unused_stamps: [], limits }
}

pub fn Works.size(self) -> Size { @slots.size }
pub fn Works.is_full(self) -> Bool { @slots.is_full() }
pub fn Works.has(self, id: u64) -> Bool { @slots.find(id) is not none }

// Adds a live record, or returns false if its identifier is already known.
pub inline fn Works.add(edit self, id: u64) -> Bool {
  if Shortcut(id).is_direct() { @slots.add(id, Shortcut(id)) } else { @add_stamped(id) }
}

fn Works.add_stamped(edit self, id: u64) -> Bool {
  hint.no_inline()
  if @has(id) { return false }
  stamp = @new_stamp()
  @stamps[stamp.stamp()] = :current(Piece { live: id, merges: [] })
  @slots.add(id, stamp)
}

// Returns a stamp that no slot has.
fn Works.new_stamp(edit self) -> Shortcut {
  if @unused_stamps.pop() is some(shortcut) { return shortcut }
  @stamps.push(:expired)
  slots.stamped(@stamps.size - 1)
}

// Returns the work that a live record's stamp stands for.
fn Works.large(self, shortcut: Shortcut) -> edit Piece {
  if edit @stamps[shortcut.stamp()] is :current(work) { return work }
  panic("a live record's stamp is current")
}

// Returns the live record that a shortcut leads to, or none if it has expired.
inline fn Works.target(self, shortcut: Shortcut) -> u64? {
  if shortcut.is_direct() { return u64(shortcut) }
  if @stamps[shortcut.stamp()] is :current(work) { work.live } else { none }
}

// Takes one step along an alias's link.
fn Works.next(self, at: Position) -> Position { @slots.at(@history.entry(@slots.link(at)).into) }

// Returns the first slot along the links whose shortcut is current, and where that leads.
fn Works.follow(self, start: Position) -> (Position, u64) {
  var at = start
  loop {
    if @target(@slots.shortcut(at)) is some(live) { return (at, live) }
    at = @next(at)
  }
}

// Returns the live record that a slot leads to, and gives each slot on the way a current shortcut.
fn Works.shorten(edit self, start: Position) -> u64 {
  hint.no_inline()
  (end, live) = @follow(start)
  var at = start
  while at != end {
    @slots.set_shortcut(at, @slots.shortcut(end))
    at = @next(at)
  }

  live
}

inline fn Works.resolve_slot(edit self, at: Position) -> u64 {
  @target(@slots.shortcut(at)) else @shorten(at)
}

pub inline fn Works.peek(self, id: u64) -> u64? { @slots.record_nearby(id) else @peek_further(id) }

fn Works.peek_further(self, id: u64) -> u64? {
  hint.no_inline()
  @follow(try @slots.find(id)).1
}

pub inline fn Works.resolve(edit self, id: u64) -> u64? {
  @slots.record_nearby(id) else @resolve_further(id)
}

fn Works.resolve_further(edit self, id: u64) -> u64? {
  hint.no_inline()
  @resolve_slot(try @slots.find(id))
}

// Resolves an identifier that's known to be in the table.
pub fn Works.live_id(edit self, id: u64) -> u64 { @resolve_slot(@slots.at(id)) }

pub fn Works.resolve_all(edit self, ids: [u64]) -> List<u64?> {
  // For just a few, clearing the scratch space would cost more than it saves.
  if ids.size < 12 { return ids.map(id => @resolve(id)) }
  var answers = List<u64?>.filled(ids.size, none), skipped = [u16(0); batch_size]
  for start in 0..ids.size by batch_size {
    end = min(start + batch_size, ids.size)
    count = @slots.shortcuts_nearby(ids[start..end], edit answers[start..end], edit skipped)
    for i in skipped[..count] { @slots.prefetch_overflow(ids[start + i]) }
    for i in skipped[..count] { answers[start + i] = @resolve_further(ids[start + i]) }
  }

  answers
}

// Starts loading what a merge of this identifier will need.
pub inline fn Works.prefetch(self, id: u64) {
  @slots.prefetch(id)
  @slots.prefetch_link(id)
}

pub inline fn Works.record(edit self, id: u64) -> Record? {
  at = try @slots.find(id)
  live = @resolve_slot(at)
  if live == id { return Record { id, at } }
  @slots.prefetch_link(live)
  Record { id: live, at: @slots.at(live) }
}

// Visits the merges of an identifier's work, in no particular order. Returns false if it's unknown.
pub inline fn Works.each_merge(self, id: u64, visit: fn(Number, Entry)) -> Bool {
  @slots.prefetch_link(id)
  live = @peek(id) else return false
  @slots.prefetch_link(live)
  at = @slots.at(live)
  if @slots.shortcut(at).is_direct() {
    @history.each_chained(@slots.link(at), visit)
  } else {
    @history.each_listed(@large(@slots.shortcut(at)).merges, visit)
  }

  true
}

// Records a merge of two identifiers, given the records that they lead to.
pub inline fn Works.merge(
  edit self,
  duplicate: u64,
  into: u64,
  retired: Record,
  survivor: Record,
) -> Number {
  is_redundant = retired.id == survivor.id
  number = @history.record(Entry {
    duplicate,
    into,
    retired: retired.id,
    status: if is_redundant { :redundant } else { :effective },
    introduces_duplicate: not is_redundant and @is_alone(retired),
    introduces_into: @is_alone(survivor),
  })

  if @slots.shortcut(retired.at).is_direct() and @slots.shortcut(survivor.at).is_direct() {
    @join_small(retired, survivor, number)
  } else {
    @join_large(retired, survivor, number)
  }

  number
}

inline fn Works.is_alone(self, record: Record) -> Bool {
  shortcut = @slots.shortcut(record.at)
  if shortcut.is_direct() {
    @slots.link(record.at) == 0
  } else {
    @large(shortcut).merges.is_empty()
  }
}

inline fn Works.join_small(edit self, retired: Record, survivor: Record, number: Number) {
  var last = @slots.link(survivor.at), count = @history.count(last) + 1
  if retired.id != survivor.id {
    moved = @slots.link(retired.at)
    if moved != 0 {
      count += @history.count(moved)
      @redirect_chain(moved, Shortcut(survivor.id), last)
      last = moved
    }

    @slots.set_shortcut(retired.at, Shortcut(survivor.id))
    @slots.set_link(retired.at, number)
  }

  edit entry = @history.entry(number)
  (entry.previous, entry.count) = (last, count)
  @slots.set_link(survivor.at, number)
  if count > @limits.small_work { @enlarge(survivor) }
}

// Gives a small work's aliases another shortcut, and chains its merges after `previous`.
fn Works.redirect_chain(edit self, last: Number, to: Shortcut, previous: Number) {
  var first = last
  @history.each_chained(last, (number, entry) => {
    @slots.prefetch(entry.retired)
    first = number
  })

  @history.each_chained(last, (_, entry) => redirect(edit @slots, entry, to))
  @history.entry(first).previous = previous
}

inline fn redirect(edit table: Slots, entry: Entry, to: Shortcut) {
  if entry.status.retires { table.set_shortcut(table.at(entry.retired), to) }
}

// Gives another shortcut to each record that these merges retired.
fn Works.redirect_all(edit self, merges: [Number], to: Shortcut) {
  for batch in merges.chunks(4 * lookahead) {
    @history.each_listed(batch, (_, entry) => @slots.prefetch(entry.retired))
    for number in batch { redirect(edit @slots, @history.entry(number), to) }
  }
}

// Gives a small work a stamp.
fn Works.enlarge(edit self, record: Record) {
  hint.no_inline()
  work = @take_work(record)
  stamp = @new_stamp()
  @redirect_all(work.merges, stamp)
  @file_large(work, stamp)
}

fn Works.join_large(edit self, retired: Record, survivor: Record, number: Number) {
  hint.no_inline()
  (kept, moved) = if @weight(retired) > @weight(survivor) {
    (retired, survivor)
  } else {
    (survivor, retired)
  }

  stamp = @slots.shortcut(kept.at)
  if retired.id != survivor.id {
    before = @slots.shortcut(moved.at)
    merges = @take_work(moved).merges
    if before.is_direct() or merges.size <= @limits.restamped_at_once {
      @redirect_all(merges, stamp)
      @release(before)
    }

    if not merges.is_empty() {
      edit joined = @large(stamp)
      joined.seam = Seam { number, at: joined.merges.size, first: kept.id, second: moved.id }
      joined.merges.extend(merges)
    }

    @slots.set_shortcut(moved.at, stamp)
    @slots.set_link(retired.at, number)
  }

  edit work = @large(stamp)
  work.live = survivor.id
  work.merges.push(number)
}

// In a merge, the heavier work keeps its stamp.
fn Works.weight(self, record: Record) -> Int {
  shortcut = @slots.shortcut(record.at)
  if shortcut.is_direct() { -1 } else { @large(shortcut).merges.size }
}

// Takes a work's merges from where they're filed. If it has a stamp, that expires.
fn Works.take_work(edit self, record: Record) -> Piece {
  shortcut = @slots.shortcut(record.at)
  if shortcut.is_direct() {
    var merges = List<Number>()
    @history.unchain(@slots.link(record.at), edit merges)
    return Piece { live: record.id, merges }
  }

  match take replace(edit @stamps[shortcut.stamp()], :expired) {
    :current(work) => work
    :expired => panic("a live record's stamp is current")
  }
}

// Call this once no slot has the shortcut.
fn Works.release(edit self, shortcut: Shortcut) {
  if not shortcut.is_direct() { @unused_stamps.push(shortcut) }
}

fn Works.is_small(self, work: Piece) -> Bool {
  work.merges.size <= @limits.small_work and Shortcut(work.live).is_direct()
}

// `before` is the shortcut that its identifiers had.
fn Works.file_small(edit self, work: Piece, before: Shortcut) {
  at = @slots.at(work.live)
  @slots.set_shortcut(at, Shortcut(work.live))
  last = @history.chain(work.merges)
  @slots.set_link(at, last)
  if before != Shortcut(work.live) { @redirect_all(work.merges, Shortcut(work.live)) }
}

fn Works.file_large(edit self, take work: Piece, stamp: Shortcut) {
  @slots.set_shortcut(@slots.at(work.live), stamp)
  @stamps[stamp.stamp()] = :current(work)
}

// Undoes these merges, which may repeat, and returns the records that their works led to before.
pub fn Works.undo(edit self, mistakes: [Number]) -> List<u64> {
  var affected = List<u64>()
  for i, number in mistakes {
    if mistakes.get(i + 2 * lookahead) is some(later) { @history.prefetch(later) }
    if mistakes.get(i + lookahead) is some(later) { @prefetch(@history.entry(later).into) }
    if @history.is_undone(number) { continue }
    @history.withdraw(number)
    @prefetch(@history.entry(number).duplicate)
    @prefetch(@history.entry(number).into)
    affected.push(@live_id(@history.entry(number).into))
  }

  affected.sort()
  var count = 0
  for i, live in affected {
    count += 1
    if affected.get(i + 1) == live { continue }
    @slots.prefetch_link(live)
    record = Record { id: live, at: @slots.at(live) }
    if count > 1 or not @peel(record) { @split(record, count) }
    count = 0
  }

  affected.dedup()
  affected
}

// Takes out a work's last merge, if that's undone and did no more than add one alias. Returns
// whether it did.
fn Works.peel(edit self, record: Record) -> Bool {
  shortcut = @slots.shortcut(record.at)
  last = if shortcut.is_direct() {
    @slots.link(record.at)
  } else {
    @large(shortcut).merges.last() else panic("it has an undone merge")
  }

  entry = @history.entry(last)
  if entry.status is :withdrawn
      and entry.introduces_duplicate
      and Shortcut(entry.duplicate).is_direct() {
    alias = @slots.at(entry.duplicate)
    @slots.set_shortcut(alias, Shortcut(entry.duplicate))
    @slots.set_link(alias, 0)
  } else if entry.status is not :dropped {
    return false
  }

  if shortcut.is_direct() {
    @slots.set_link(record.at, entry.previous)
  } else {
    @large(shortcut).merges.pop()
  }

  true
}

fn Works.split(edit self, record: Record, undone_count: Size) {
  before = @slots.shortcut(record.at)
  work = @take_work(record)
  for number in work.merges.last_items(lookahead) { @prefetch(@history.entry(number).retired) }
  var large = List<Piece>()
  pieces = replay.split(edit @history, work, undone_count, (id, number) => {
    @slots.set_link(@slots.at(id), number)
  })

  for piece in take pieces {
    if @is_small(piece) { @file_small(piece, before) } else { large.push(piece) }
  }

  // The largest piece keeps the stamp, unless that would leave too many others to restamp.
  large.sort_by(piece => -piece.merges.size)
  others = large.last_items(max(large.size - 1, 0)).sum(piece => piece.merges.size)
  expires = not before.is_direct() and others > @limits.restamped_at_once
  if large.is_empty() { @release(before) }
  for i, piece in take large {
    keeps_stamp = i == 0 and not before.is_direct() and not expires
    stamp = if keeps_stamp { before } else { @new_stamp() }
    if not keeps_stamp and not expires { @redirect_all(piece.merges, stamp) }
    @file_large(piece, stamp)
  }
}
