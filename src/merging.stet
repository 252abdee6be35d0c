// Joins two works.
part of works

// Records a merge of two identifiers, given the records that they lead to.
pub inline fn Works.merge(
  edit self,
  duplicate: u64,
  into: u64,
  retired: Record,
  survivor: Record,
) -> Number {
  proved require @can_join(duplicate, into, retired, survivor)
  claim @is_sound() and @has_recorded(old self, duplicate, into) and result == @journal().size()
  claim never panics except [slots.stamped, History.count_joined]

  // Neither record leads anywhere yet, so a link between them can't close a loop.
  if not (@is_live(retired) and @is_live(survivor)) { panic("a merge joins two live records") }
  proof {
    @journal().alone(@journal().size(), duplicate)
    @journal().alone(@journal().size(), into)
  }

  is_redundant = retired.id == survivor.id
  entry = Entry {
    duplicate,
    into,
    retired: retired.id,
    status: if is_redundant { :redundant } else { :effective },
    introduces_duplicate: not is_redundant and @is_alone(retired),
    introduces_into: @is_alone(survivor),
  }

  if @slots.shortcut(retired.at).is_direct() and @slots.shortcut(survivor.at).is_direct() {
    (number, count) = @join_small(retired, survivor, entry)
    if count > @limits.small_work { @enlarge(survivor) }
    number
  } else {
    @join_large(retired, survivor, entry)
  }
}

// Gives the next number to a merge that's already undone, which joins nothing.
pub fn Works.record_undone(edit self, duplicate: u64, into: u64) {
  proved require @is_sound() and @history.is_at_rest() and @journal().size() < @limits.merges
  proved require @knows(duplicate) and @knows(into)
  claim @is_sound() and @history.is_at_rest() and @has_slots_of(old self)
  claim @journal() == (old self).journal().with_undone(duplicate, into)

  spec before = self
  @history.record_undone(duplicate, into)
  proof before.journal().appended_undone(duplicate, into)
  prove every id: u64 { not @knows(id) or @is_placed(id) } by { @stays_placed(before, id) }

  prove every id: u64 { not @knows(id) or @is_linked(id) }
}

inline fn Works.is_live(self, record: Record) -> Bool {
  proved require @is_sound() and @is_record(record)
  claim result
  claim never panics

  @stamps.target(@slots.shortcut(record.at)) == record.id
}

inline fn Works.is_alone(self, record: Record) -> Bool {
  proved require @is_sound() and @is_record(record)
  claim result == not @journal().is_named_by(@journal().size(), record.id)
  claim never panics

  proof {
    @journal().empty_if_unnamed(record.id, @merges_of(record.id))
  }

  shortcut = @slots.shortcut(record.at)
  if shortcut.is_direct() {
    @slots.link(record.at) == 0
  } else {
    @stamps.work(shortcut).merges.is_empty()
  }
}

// Returns the merge's number, and how many merges the work now has.
inline fn Works.join_small(
  edit self,
  retired: Record,
  survivor: Record,
  entry: Entry,
) -> (Number, u8) {
  proved require @can_join(entry.duplicate, entry.into, retired, survivor)
    and entry.comes_next(@journal())
  proved require @shortcut_of(retired.id).is_direct() and @shortcut_of(survivor.id).is_direct()
  claim @is_sound()
    and @has_recorded(old self, entry.duplicate, entry.into)
    and result.0 == @journal().size()
  claim @is_record(survivor) and @shortcut_of(survivor.id).is_direct()
  claim never panics except [History.count_joined]

  spec before = self
  spec chain = @chain_of(survivor.id)
    + if retired.id == survivor.id { [] } else { @chain_of(retired.id) }
  proof {
    @look_at(retired.id)
    @look_at(survivor.id)
    @journal().lists(retired.id, @chain_of(retired.id))
    @journal().lists(survivor.id, @chain_of(survivor.id))
  }

  var last = @slots.link(survivor.at)
  moved = if retired.id == survivor.id { 0 } else { @slots.link(retired.at) }
  count = @history.count_joined(last, moved)
  if retired.id != survivor.id {
    last = @move_chain(retired, survivor)
    @slots.set_shortcut(retired.at, Shortcut(survivor.id))
  }

  number = @history.record(Entry { ..entry, previous: last, count })
  @slots.set_link(retired.at, number)
  @slots.set_link(survivor.at, number)
  proof before.chains_join(entry.duplicate, entry.into, number)
  @chains = proof_only(@chains.with_entry(survivor.id, chain + [number]))
  prove @history.is_chain(number, chain + [number])
  proof @joined_small(before, entry.duplicate, entry.into)
  (number, count)
}

// Sends a small work's aliases to another record, and chains its merges after that one's. Returns
// the last of them all.
inline fn Works.move_chain(edit self, retired: Record, survivor: Record) -> Number {
  proved require @is_record(retired) and @is_record(survivor) and retired.id != survivor.id
  proved require @knows_all_named()
  proved require @is_filed(retired.id) and @shortcut_of(retired.id).is_direct()
  proved require @is_filed(survivor.id) and @shortcut_of(survivor.id).is_direct()
  claim @has_slots_of(old self)
    and @journal() == (old self).journal()
    and @history.has_marks_of(old @history)
  claim identical(@stamps, old @stamps) and identical(@chains, old @chains)
  claim identical(@slots.contents().links, (old @slots).contents().links)
  claim @has_redirected(old self, retired.id, Shortcut(survivor.id))
  claim @history.is_chain(result, @chain_of(survivor.id) + @chain_of(retired.id))
  claim every number: Number {
    @journal().belongs(number, retired.id)
      or @history.previous(number) == (old @history).previous(number)
  }

  claim never panics

  spec chain = @chain_of(retired.id)

  last = @slots.link(retired.at)
  if last == 0 {
    proof @journal().aliases_are_retired(retired.id, chain)
    return @slots.link(survivor.at)
  }

  first = @redirect_chain(last, Shortcut(survivor.id), proof_only(retired.id))
  @history.set_previous(first, @slots.link(survivor.at))
  last
}

// Gives a small work's aliases another shortcut, and returns its first merge.
fn Works.redirect_chain(edit self, last: Number, to: Shortcut, live: ProofOnly<u64>) -> Number {
  spec chain = (old self).chain_of(live)

  proved require @knows_all_named() and to.is_direct()
  proved require last != 0 and @journal().is_work(live, chain) and @history.is_chain(last, chain)
  claim @differs_only_in_shortcuts(old self)
    and @has_redirected(old self, live, to)
    and result == chain[0]
  claim never panics

  var number = last, first = last
  spec var left = chain.size
  while number != 0 {
    invariant 0 <= left <= chain.size and number == if left == 0 { 0 } else { chain[left - 1] }
    decreases left

    @slots.prefetch(@history.entry(number).retired)
    number = @history.entry(number).previous
    spec left -= 1
  }

  proof { @journal().aliases_are_retired(live, chain) }

  spec left = chain.size
  number = last
  while number != 0 {
    invariant 0 <= left <= chain.size and number == if left == 0 { 0 } else { chain[left - 1] }
    invariant left == chain.size or first == chain[left]
    invariant @differs_only_in_shortcuts(old self)
      and @is_redirecting(old self, live, to, chain, left, chain.size)

    @redirect(number, to)
    (first, number) = (number, @history.entry(number).previous)
    spec left -= 1
  }

  first
}

// Gives a small work a stamp.
fn Works.enlarge(edit self, record: Record) {
  proved require @is_sound() and @is_record(record) and @shortcut_of(record.id).is_direct()
  claim @is_sound() and @has_slots_of(old self) and identical(@history, old @history)
  claim never panics except [slots.stamped]

  spec waiting = SpecSet<u64>().with_key(record.id)

  work = Work {
    live: record.id,
    merges: @history.unchain(@slots.link(record.at), proof_only(@chain_of(record.id))),
  }

  @file_large(work, Shortcut(record.id), :restamp, proof_only(waiting))
}

fn Works.join_large(edit self, retired: Record, survivor: Record, entry: Entry) -> Number {
  proved require @can_join(entry.duplicate, entry.into, retired, survivor)
    and entry.comes_next(@journal())
  proved require not (@shortcut_of(retired.id).is_direct()
    and @shortcut_of(survivor.id).is_direct())
  claim @is_sound()
    and @has_recorded(old self, entry.duplicate, entry.into)
    and result == @journal().size()
  claim never panics

  spec before = self
  proof {
    @look_at(retired.id)
    @look_at(survivor.id)
  }

  (kept, moved) = if @weight(retired) > @weight(survivor) {
    (retired, survivor)
  } else {
    (survivor, retired)
  }

  stamp = @slots.shortcut(kept.at)
  merges = if kept.id == moved.id { List<Number>() } else { @move_work(moved, stamp) }
  var work = @stamps.take_work(stamp)
  spec earlier = work
  number = @history.record(entry)
  if retired.id != survivor.id { @slots.set_link(retired.at, number) }
  if not merges.is_empty() {
    work.seam = Seam { number, at: work.merges.size, first: kept.id, second: moved.id }
    work.merges.extend(merges)
  }

  work.live = survivor.id
  work.merges.push(number)
  proof works_join(
    work,
    earlier,
    moved.id,
    merges,
    before.journal(),
    entry.duplicate,
    entry.into,
    number,
  )
  @stamps.file(stamp, work)
  proof @joined_large(before, entry.duplicate, entry.into, kept.id, moved.id)
  number
}

// Gives a work the stamp of the one that it's joining, and returns its merges. If it has too many
// aliases to restamp, and each is just one link from its record, their own stamp expires.
fn Works.move_work(edit self, moved: Record, stamp: Shortcut) -> List<Number> {
  proved require @is_sound() and @is_record(moved)
  proved require @stamps.filed(stamp) is some(work) and work.live != moved.id
  claim @has_slots_of(old self)
    and identical(@history, old @history)
    and identical(@chains, old @chains)
  claim identical(@slots.contents().links, (old @slots).contents().links)
  claim @stamps.differs_only_in(old @stamps, (old self).shortcut_of(moved.id))
    and @stamps.agrees_on(old @stamps, stamp)
  claim @has_moved(old self, moved.id, stamp) and @journal().is_work(moved.id, result)
  claim never panics

  prove every id: u64 {
    not @knows(id) or @live(id) != moved.id or @has_or_had(id, @shortcut_of(moved.id))
  }

  before = @slots.shortcut(moved.at)
  work = @take_work(moved)
  if before.is_direct() or work.merges.size <= @limits.restamped_at_once or not @is_star(work) {
    @redirect_all(work, stamp)
    @stamps.release(before)
  }

  @slots.set_shortcut(moved.at, stamp)
  work.merges
}

// Whether each alias's link leads straight to the live record.
fn Works.is_star(self, work: Work) -> Bool {
  proved require @journal().is_work(work.live, work.merges)
  claim never panics

  for i, number in work.merges {
    if work.merges.get(i + lookahead) is some(later) { @history.prefetch(later) }
    entry = @history.entry(number)
    if entry.status.retires and entry.into != work.live { return false }
  }

  true
}

// In a merge, the heavier work keeps its stamp.
fn Works.weight(self, record: Record) -> Int {
  proved require @is_record(record) and @is_filed(record.id)
  claim never panics
  claim if @shortcut_of(record.id).is_direct() { result == -1 } else { result >= 0 }

  shortcut = @slots.shortcut(record.at)
  if shortcut.is_direct() { -1 } else { @stamps.work(shortcut).merges.size }
}
