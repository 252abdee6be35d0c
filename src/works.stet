// Keeps each slot's link and shortcut in step with the merges.
//
// An alias's link is the merge that retired it, and leads on to that merge's `into`. Lookups never
// rewrite a link. Its shortcut takes one of two forms:
// - In a small work it's the live record's identifier, so a lookup reads nothing but the slot. A
//   merge or an undo rewrites the few that it affects. The work's merges are chained together, and
//   its live record's link is the last of them.
// - In a large work it's a stamp, under which the live record and the merges are filed, so the
//   record can change without visiting a slot. If a merge would have to restamp too many aliases,
//   and each links straight to its record, their stamp expires instead. A lookup then follows that
//   one link, and restamps the slot. A live record's own shortcut is always current.
part filing, merging, undoing, proofs/works, proofs/filing, proofs/merging, proofs/undoing

import ./history {
  Entry, History, Number, Seam, Work, are_apart, are_left_of, are_relinked, lookahead,
}
import ./journal { Journal }
import ./slots { Capacity, Position, Shortcut, Slots, batch_size }
import ./stamps { Stamps }

// Tests lower these to reach every path.
pub data Limits {
  // These two count merges, and change no answer.
  small_work: Int where 0 <= it < 100 = 15,
  restamped_at_once: Size = 4096,
  // A conflict is only remembered if both works have more than this. It changes no answer.
  few_declarations: Size = 128,
  // The table is full once it has this many.
  identifiers: Capacity = slots.max_capacity,
  merges: Number = u32.max_value(),
}

pub type Works {
  slots: Slots,
  pub readonly history: History,
  stamps: Stamps,
  pub readonly limits: Limits,
  chains: ProofOnly<SpecMap<u64, List<Number>>>,  // Each small work's merges, by its live record.
}

// An identifier, and its slot until the next one is added.
type Place { id: u64, at: Position }

// The same, for a live record.
pub type Record { pub readonly id: u64, at: Position }

pub spec fn Works.journal(self) -> Journal { @history.journal }
pub spec fn Works.knows(self, id: u64) -> Bool { @slots.contents().has(id) }
pub spec fn Works.live(self, id: u64) -> u64 { @journal().live(id) }

pub spec fn Works.answer(self, id: u64) -> u64? {
  if @knows(id) { @live(id) } else { none }
}

// The identifier's shortcut is its record or a current stamp, so a lookup follows no link.
pub spec fn Works.is_short(self, id: u64) -> Bool {
  not @knows(id) or @shortcut_of(id) == @shortcut_of(@live(id))
}

pub spec fn Works.keeps_shortcuts_of(self, before: Works) -> Bool {
  every id: u64 { @is_short(id) or not before.is_short(id) }
}

pub fn Works.new(capacity: Capacity, limits: Limits) -> Works {
  claim result.is_sound() and result.journal().size() == 0 and result.limits == limits
  claim result.size() == 0 and every id: u64 { not result.knows(id) }

  Works {
    slots: Slots(capacity),
    history: History(),
    stamps: Stamps(),
    limits,
    chains: proof_only(SpecMap()),
  }
}

pub fn Works.size(self) -> Size { @slots.size }
pub fn Works.ids(self) -> List<u64> { @slots.ids() }
pub fn Works.can_add(self) -> Bool { @slots.size < @limits.identifiers }
pub fn Works.can_merge(self, count: Size = 1) -> Bool { @history.size() + count <= @limits.merges }

pub fn Works.has(self, id: u64) -> Bool {
  claim result == @knows(id)

  @slots.find(id) is not none
}

// Adds a live record, or returns false if its identifier is already known.
pub inline fn Works.add(edit self, id: u64) -> Bool {
  proved require @is_sound()
  claim @is_sound() and identical(@history, old @history) and @limits == old @limits
  claim result == not (old self).knows(id) and @size() == (old self).size() + Int(result)
  claim every other: u64 { @knows(other) == (other == id or (old self).knows(other)) }

  spec before = self
  is_new = if Shortcut(id).is_direct() { @slots.add(id, Shortcut(id)) } else { @add_stamped(id) }
  proof if is_new { @added(before, id) } else { @stays_sound(before) }
  is_new
}

fn Works.add_stamped(edit self, id: u64) -> Bool {
  claim result == not (old self).knows(id) and @limits == old @limits
  claim if result { @has_added(old self, id) } else { identical(self, old self) }

  if @has(id) { return false }
  stamp = @stamps.issue()
  @stamps.file(stamp, Work { live: id, merges: [] })
  @slots.add(id, stamp)
}

// Takes one step along the link of an alias whose stamp has expired.
fn Works.next(self, alias: Place) -> Place {
  proved require @is_at(alias)
  claim @is_at(result) and result.id == @journal().into(@link_of(alias.id))

  id = @history.entry(@slots.link(alias.at)).into
  Place { id, at: @slots.at(id) }
}

// Returns the first shortcut along the links that's current, and where that leads.
fn Works.follow(self, start: Place) -> (Shortcut, u64) {
  proved require @is_sound() and @is_at(start)
  claim result.1 == @live(start.id) and result.0 == @shortcut_of(result.1)
  claim never panics

  var place = start
  loop {
    invariant @is_at(place) and @live(place.id) == @live(start.id)
    decreases @depth(place.id)

    proof @look_at(place.id)
    shortcut = @slots.shortcut(place.at)
    if @stamps.target(shortcut) is some(live) { return (shortcut, live) }
    proof @leads_on(place.id)
    place = @next(place)
  }
}

// Returns the live record that a slot leads to, and gives each slot on the way a current shortcut.
fn Works.shorten(edit self, start: Place) -> u64 {
  proved require @is_sound() and @is_at(start)
  claim @is_sound() and @differs_only_in_shortcuts(old self) and result == @live(start.id)
  claim @is_short(start.id) and @keeps_shortcuts_of(old self)
  claim never panics

  (current, live) = @follow(start)
  proof {
    @look_at(start.id)
    @slots.has_usable_shortcut(live)
  }

  var place = start
  while @stamps.target(@slots.shortcut(place.at)) is none {
    invariant @is_sound() and @differs_only_in_shortcuts(old self)
    invariant @is_at(place) and @live(place.id) == live and @shortcut_of(live) == current
    invariant @shortcut_of(place.id).is_direct() or @stamps.is_issued(@shortcut_of(place.id))
    invariant @keeps_shortcuts_of(old self)
    invariant place.id == start.id or @shortcut_of(start.id) == current
    decreases @depth(place.id)

    spec before = self
    proof {
      @look_at(place.id)
      @leads_on(place.id)
    }

    @slots.set_shortcut(place.at, current)
    proof @shortened(before, place.id)
    place = @next(place)
    proof @look_at(place.id)
  }

  proof @look_at(start.id)
  live
}

inline fn Works.resolve_slot(edit self, place: Place) -> u64 {
  proved require @is_sound() and @is_at(place)
  claim @is_sound() and @differs_only_in_shortcuts(old self) and result == @live(place.id)
  claim @is_short(place.id) and @keeps_shortcuts_of(old self)
  claim never panics

  @stamps.target(@slots.shortcut(place.at)) else @shorten(place)
}

pub inline fn Works.peek(self, id: u64) -> u64? {
  proved require @is_sound()
  claim result == @answer(id)

  proof if @knows(id) { @look_at(id) }
  @slots.record_nearby(id) else @peek_further(id)
}

fn Works.peek_further(self, id: u64) -> u64? {
  proved require @is_sound()
  claim result == @answer(id)

  @follow(Place { id, at: try @slots.find(id) }).1
}

pub inline fn Works.resolve(edit self, id: u64) -> u64? {
  proved require @is_sound()
  claim @is_sound() and @differs_only_in_shortcuts(old self) and result == @answer(id)
  claim @is_short(id) and @keeps_shortcuts_of(old self)
  claim never panics

  proof if @knows(id) { @look_at(id) }
  @slots.record_nearby(id) else @resolve_further(id)
}

fn Works.resolve_further(edit self, id: u64) -> u64? {
  proved require @is_sound()
  claim @is_sound() and @differs_only_in_shortcuts(old self) and result == @answer(id)
  claim @is_short(id) and @keeps_shortcuts_of(old self)
  claim never panics

  @resolve_slot(Place { id, at: try @slots.find(id) })
}

// Resolves an identifier that's known to be in the table.
pub fn Works.live_id(edit self, id: u64) -> u64 {
  proved require @is_sound()
  claim @is_sound() and @differs_only_in_shortcuts(old self) and @knows(id) and result == @live(id)

  @resolve_slot(Place { id, at: @slots.at(id) })
}

pub fn Works.resolve_all(edit self, ids: [u64]) -> List<u64?> {
  proved require @is_sound()
  claim @is_sound() and @differs_only_in_shortcuts(old self)
  claim result.size == ids.size and every i, id in ids { result[i] == (old self).answer(id) }
  claim @keeps_shortcuts_of(old self) and every id in ids { @is_short(id) }

  var answers = List<u64?>.filled(ids.size, none)

  // For just a few, clearing the scratch space would cost more than it saves.
  if ids.size < 12 {
    for i, id in ids { answers[i] = @resolve(id) }

    return answers
  }

  var skipped = [u16(0); batch_size], start: Size = 0
  while start < ids.size {
    end = min(start + batch_size, ids.size)
    @resolve_batch(ids[start..end], edit answers[start..end], edit skipped)

    start = end
  }

  answers
}

inline fn Works.resolve_batch(edit self, ids: [u64], edit answers: [u64?], edit skipped: [u16]) {
  proved require @is_sound()
  claim @is_sound() and @differs_only_in_shortcuts(old self)
  claim answers.size == ids.size and every i, id in ids { answers[i] == (old self).answer(id) }
  claim @keeps_shortcuts_of(old self) and every id in ids { @is_short(id) }

  count = @slots.shortcuts_nearby(ids, edit answers, edit skipped)
  others = skipped[..count]

  for i in others { @slots.prefetch_overflow(ids[i]) }
  for done, i in others {
    invariant every j, id in ids {
      (answers[j] == (old self).answer(id) and @is_short(id))
        or any k in done..count { others[k] == j }
    }

    answers[i] = @resolve_further(ids[i])
  }
}

// Gives every identifier a current shortcut.
pub fn Works.shorten_all(edit self) {
  proved require @is_sound()
  claim @is_sound() and @differs_only_in_shortcuts(old self) and every id: u64 { @is_short(id) }

  for count in 0..@history.size() {
    invariant every number in 1..=count {
      not @journal().retires(number) or @is_short(@journal().retired(number))
    }

    entry = @history.entry(Number(count + 1))
    if entry.status.retires { _ = @resolve(entry.retired) }
  }

  prove every id: u64 { @is_short(id) } by { unfold @is_linked(id) }
}

// Starts loading what a merge of this identifier will need.
pub inline fn Works.prefetch(self, id: u64) {
  @slots.prefetch(id)
  @slots.prefetch_link(id)
}

pub inline fn Works.record(edit self, id: u64) -> Record? {
  proved require @is_sound()
  claim @is_sound() and @differs_only_in_shortcuts(old self) and (result is not none) == @knows(id)
  claim if result is some(record) { @is_record(record) and record.id == @live(id) }

  at = try @slots.find(id)
  live = @resolve_slot(Place { id, at })
  if live == id { return Record { id, at } }
  @slots.prefetch_link(live)
  Record { id: live, at: @slots.at(live) }
}

// Returns the merges of an identifier's work, in no particular order, or none if it's unknown.
pub fn Works.merges(self, id: u64) -> List<Number>? {
  proved require @is_sound()
  claim (result is not none) == @knows(id)
  claim if result is some(merges) { @journal().is_work(@live(id), merges) }
  claim never panics

  @slots.prefetch_link(id)
  live = try @peek(id)
  proof {
    @look_at(id)
    @journal().lists(live, @merges_of(live))
  }

  @slots.prefetch_link(live)
  at = @slots.at(live)
  shortcut = @slots.shortcut(at)
  if shortcut.is_direct() {
    @history.unchain(@slots.link(at), proof_only(@chain_of(live)))
  } else {
    copy @stamps.work(shortcut).merges
  }
}
