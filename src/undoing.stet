// Takes merges out of their works, and files what's left.
part of works

// Undoes these merges, which may repeat, and returns the records that their works led to before.
pub fn Works.undo(edit self, mistakes: [Number]) -> List<u64> {
  proved require @is_sound() and @history.is_at_rest()
  claim @is_sound() and @history.is_at_rest() and @has_slots_of(old self)
  claim @journal().has_undone((old self).journal(), mistakes)
  claim @journal().has_split_only((old self).journal(), result)

  var affected = @withdraw(mistakes)
  affected.sort()
  @take_out_marked(affected)
  proof @history.nothing_pending()
  affected.dedup()
  affected
}

// Marks the merges as undone, and returns the live record of each one's work.
fn Works.withdraw(edit self, mistakes: [Number]) -> List<u64> {
  proved require @is_sound() and @history.is_at_rest()
  claim @is_sound() and @has_slots_of(old self) and @journal() == (old self).journal()
  claim every number: Number {
    @history.is_marked(number) == ((old @history).is_marked(number) or mistakes.has(number))
  }

  claim @history.is_pending_in(result) and @are_records(result)

  var affected = List<u64>()
  for i, number in mistakes {
    invariant @history.is_pending_in(affected) and @are_records(affected)

    if mistakes.get(i + 2 * lookahead) is some(later) { @history.prefetch(later) }
    if mistakes.get(i + lookahead) is some(later) { @prefetch(@history.entry(later).into) }
    if @history.is_undone(number) { continue }
    entry = @history.entry(number)
    @prefetch(entry.duplicate)
    @prefetch(entry.into)
    live = @live_id(entry.into)
    proof @knows_live(entry.into)
    spec before = self
    @history.withdraw(number)
    proof {
      @stays_sound(before)
      @history.one_more_pending(before.history, number, affected)
    }

    affected.push(live)
  }

  affected
}

// Splits each work that has marked merges. `affected` is in order, and has a work's live record
// once for each of those.
fn Works.take_out_marked(edit self, affected: [u64]) {
  proved require @is_sound() and @history.is_pending_in(affected) and @are_records(affected)
  proved require is_ascending(affected)
  claim @is_sound() and @has_slots_of(old self) and @history.is_settling(old @history)
  claim @history.is_pending_in([]) and @journal().has_split_only((old self).journal(), affected)

  proof @journal().splits_nothing(affected)
  var start: Size = 0
  while start < affected.size {
    // Only the works that are still to come have marked merges that stand.
    invariant @history.is_pending_in(affected[start..]) and @are_records(affected[start..])

    live = affected[start]
    count = run_size(affected[start..])
    @slots.prefetch_link(live)
    record = Record { id: live, at: @slots.at(live) }
    spec before = self
    if count > 1 or not @peel(record) { @split(record, count) }
    proof @one_work_done(before, affected[start..], count)
    proof @journal().splits_one_more(before.journal(), (old self).journal(), affected, live)
    start += count
  }
}

// Returns how many of the first identifiers are the same.
inline fn run_size(ids: [u64]) -> Size {
  proved require ids.size > 0 and is_ascending(ids)
  claim 1 <= result <= ids.size and ids.count_of(ids[0]) == result
  claim every i, id in ids { (id == ids[0]) == (i < result) }

  var count: Size = 1
  while count < ids.size and ids[count] == ids[0] { count += 1 }

  count
}

// Takes out a work's last merge, if that's undone and did no more than add one alias. Returns
// whether it did.
fn Works.peel(edit self, record: Record) -> Bool {
  proved require @is_sound()
    and @is_record(record)
    and @history.pending(record.id, @journal().size()) <= 1
  claim if result { @has_split(old self, record.id) } else { identical(self, old self) }

  spec before = self
  spec merges = @merges_of(record.id)
  proof {
    @look_at(record.id)
    @history.marked_are_pending(record.id, merges)
  }

  shortcut = @slots.shortcut(record.at)
  last = if shortcut.is_direct() {
    @slots.link(record.at)
  } else {
    @stamps.work(shortcut).merges.last() else panic("it has an undone merge")
  }

  entry = @history.entry(last)
  frees_alias = entry.status is :withdrawn
    and entry.introduces_duplicate
    and Shortcut(entry.duplicate).is_direct()
  if not frees_alias and entry.status is not :dropped { return false }
  prove merges.size > 0 and last == merges[merges.size - 1] and @history.is_marked(last)
  @history.settle_last(proof_only(record.id), proof_only(merges))
  proof @journal().peeled(before.journal(), record.id, merges)
  prove frees_alias == before.journal().retires(last)
  @drop_last(record, entry.previous, proof_only(merges))
  if frees_alias {
    alias = @slots.at(entry.duplicate)
    @slots.set_shortcut(alias, Shortcut(entry.duplicate))
    @slots.set_link(alias, 0)
    @chains = proof_only(@chains.without(entry.duplicate))
  }

  proof @peeled(before, record.id)
  true
}

// Takes the last merge off a work's chain or list.
inline fn Works.drop_last(
  edit self,
  record: Record,
  previous: Number,
  merges: ProofOnly<List<Number>>,
) {
  spec shortcut = (old self).shortcut_of(record.id)

  proved require @knows(record.id)
    and @slots.is_at(record.id, record.at)
    and merges.size > 0
    and merges == @merges_of(record.id)
  proved require shortcut.is_direct() or @stamps.filed(shortcut) is not none
  claim @has_slots_of(old self) and identical(@history, old @history)
  claim identical(@slots.contents().shortcuts, (old @slots).contents().shortcuts)
  claim every id: u64 {
    id == record.id
      or (@link_of(id) == (old self).link_of(id)
        and identical(@chains.get(id), (old @chains).get(id)))
  }

  claim @stamps.differs_only_in(old @stamps, shortcut)
    and @merges_of(record.id) == merges[..merges.size - 1]
  claim if shortcut.is_direct() {
    @link_of(record.id) == previous
  } else {
    @stamps.filed(shortcut) is some(work)
      and (old @stamps).filed(shortcut) is some(was)
      and work.live == was.live
      and work.seam == was.seam
  }

  stamp = @slots.shortcut(record.at)
  if stamp.is_direct() {
    @slots.set_link(record.at, previous)
    @chains = proof_only(@chains.with_entry(record.id, merges[..merges.size - 1]))
  } else {
    var work = @stamps.take_work(stamp)
    work.merges.pop()
    @stamps.file(stamp, work)
  }
}

fn Works.split(edit self, record: Record, undone_count: Size) {
  proved require @is_sound()
    and @is_record(record)
    and @history.pending(record.id, @journal().size()) <= undone_count
  claim @has_split(old self, record.id)

  spec start = self
  before = @slots.shortcut(record.at)
  work = @take_work(record)
  for number in work.merges.last_items(lookahead) { @prefetch(@history.entry(number).retired) }
  proof @history.marked_are_pending(record.id, work.merges)
  var relinked = List<Number>()
  remnants = @history.split(work, undone_count, edit relinked)
  proof @links_last(start, record.id, relinked)
  @relink(relinked)
  proof @taken_apart(start, record.id, remnants, relinked)
  @file_remnants(remnants, before, proof_only(lives_of(remnants)))
  if not before.is_direct() { @shorten_retired(relinked) }
}

// New links may chain together aliases whose stamps have expired, and `peek` couldn't shorten that.
fn Works.shorten_retired(edit self, merges: [Number]) {
  proved require @is_sound()
  claim @is_sound() and @differs_only_in_shortcuts(old self)

  for number in merges { _ = @live_id(@history.entry(number).retired) }
}

// Links each record that these merges now retire.
inline fn Works.relink(edit self, merges: [Number]) {
  proved require every number in merges { @journal().retires(number) }
  proved require @has_links_but(merges, 0)
  claim identical(self, Works { ..old self, slots: @slots }) and @has_slots_of(old self)
  claim identical(@slots.contents().shortcuts, (old @slots).contents().shortcuts)
  claim @has_links_but([], 0) and @has_relinked_only(old self, merges)

  for i, number in merges {
    invariant @has_links_but(merges, i) and @has_relinked_only(old self, merges)

    // No two merges retire the same record, so this overwrites no link that's right.
    prove every other: Number {
      not @journal().retires(other)
        or other == number
        or @journal().retired(other) != @journal().retired(number)
    } by {
      @journal().retired_once(other, number)
    }

    @slots.set_link(@slots.at(@history.entry(number).retired), number)
  }
}

fn Works.file_remnants(
  edit self,
  take remnants: List<Work>,
  before: Shortcut,
  all: ProofOnly<SpecSet<u64>>,
) {
  proved require @is_filing(all, before)
    and @is_spare(before, all)
    and are_waiting(remnants, 0, [], all, @journal())
  claim @is_sound() and @has_answers_of(old self)

  spec listed = remnants
  spec var waiting = all
  var large = List<Work>()
  for i, remnant in take remnants {
    invariant are_waiting(listed, i, large, waiting, @journal())

    if @is_small(remnant) {
      @file_small(remnant, before, proof_only(waiting))
      spec waiting = waiting.without(listed[i].live)
    } else {
      large.push(remnant)
    }
  }

  if large.is_empty() {
    spec start = self
    @stamps.release(before)
    proof @released(start, before, waiting)
  } else {
    @file_large_remnants(large, before, proof_only(waiting))
  }
}

// The largest remnant keeps the stamp, so none of its slots is visited.
fn Works.file_large_remnants(
  edit self,
  take remnants: List<Work>,
  before: Shortcut,
  all: ProofOnly<SpecSet<u64>>,
) {
  proved require @is_filing(all, before)
    and @is_spare(before, all)
    and are_waiting(remnants, 0, [], all, @journal())
  claim @is_sound() and @has_answers_of(old self)

  remnants.sort_by(remnant => -remnant.merges.size)
  spec listed = remnants
  spec var waiting = all
  for i, remnant in take remnants {
    invariant are_waiting(listed, i, [], waiting, @journal())

    stamping: Stamping = if i == 0 and not before.is_direct() { :keep } else { :restamp }
    @file_large(remnant, before, stamping, proof_only(waiting))
    spec waiting = waiting.without(listed[i].live)
  }
}

fn Works.is_small(self, work: Work) -> Bool {
  work.merges.size <= @limits.small_work and Shortcut(work.live).is_direct()
}
