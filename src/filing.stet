// Takes a work from where it's filed, and files it or its remnants again.
part of works

// Takes a work's merges from where they're filed. If it has a stamp, that expires.
fn Works.take_work(edit self, record: Record) -> Work {
  spec stamp = (old self).shortcut_of(record.id)

  proved require @is_record(record) and @is_filed(record.id)
  claim identical(self, Works { ..old self, stamps: @stamps })
  claim result.live == record.id and result.is_whole_in(@journal())
  claim @stamps.differs_only_in(old @stamps, stamp)
    and (stamp.is_direct() or @stamps.is_expired(stamp))
  claim never panics

  shortcut = @slots.shortcut(record.at)
  if not shortcut.is_direct() { return @stamps.take_work(shortcut) }
  merges = @history.unchain(@slots.link(record.at), proof_only(@chain_of(record.id)))
  Work { live: record.id, merges }
}

// Gives another shortcut to the record that a merge retired, if it did.
inline fn Works.redirect(edit self, number: Number, to: Shortcut) {
  proved require @journal().stands(number) and @knows_all_named() and to.is_usable()
  claim @differs_only_in_shortcuts(old self)
  claim every id: u64 {
    @shortcut_of(id)
      == if @journal().retires(number) and id == @journal().retired(number) {
        to
      } else {
        (old self).shortcut_of(id)
      }
  }

  proof @knows_retired(number)
  entry = @history.entry(number)
  if entry.status.retires { @slots.set_shortcut(@slots.at(entry.retired), to) }
}

const redirected_at_once = 4 * lookahead

// Gives another shortcut to each of a work's aliases.
fn Works.redirect_all(edit self, work: Work, to: Shortcut) {
  proved require @journal().is_work(work.live, work.merges)
    and @knows_all_named()
    and to.is_usable()
  claim @differs_only_in_shortcuts(old self) and @has_redirected(old self, work.live, to)

  proof { @journal().aliases_are_retired(work.live, work.merges) }

  for i, number in work.merges {
    invariant @differs_only_in_shortcuts(old self)
      and @is_redirecting(old self, work.live, to, work.merges, 0, i)

    if i % redirected_at_once == 0 {
      @prefetch_retired(work.merges[i..].first_items(redirected_at_once))
    }

    @redirect(number, to)
  }
}

inline fn Works.prefetch_retired(self, merges: [Number]) {
  proved require every number in merges { @journal().stands(number) }
  claim never panics

  for number in merges.first_items(lookahead) { @history.prefetch(number) }
  for i, number in merges {
    if merges.get(i + lookahead) is some(later) { @history.prefetch(later) }
    @slots.prefetch(@history.entry(number).retired)
  }
}

// Here and below, `before` is the shortcut that the work's identifiers had, and `waiting` has the
// live records of the works that have yet to be filed.
fn Works.file_small(edit self, work: Work, before: Shortcut, waiting: ProofOnly<SpecSet<u64>>) {
  proved require @is_filing(waiting, before)
    and @awaits(work, waiting)
    and Shortcut(work.live).is_direct()
  claim @is_filing(waiting.without(work.live), before) and @has_answers_of(old self)
  claim if (old self).is_spare(before, waiting) { @is_spare(before, waiting.without(work.live)) }

  spec start = self

  if before != Shortcut(work.live) { @redirect_all(work, Shortcut(work.live)) }
  at = @slots.at(work.live)
  @slots.set_shortcut(at, Shortcut(work.live))
  last = @history.chain(work.merges)
  @slots.set_link(at, last)
  @chains = proof_only(@chains.with_entry(work.live, work.merges))
  proof @filed(start, work.live, before, waiting)
}

// What becomes of the stamp that a large work's aliases had.
type Stamping = keep | restamp

fn Works.file_large(
  edit self,
  take work: Work,
  before: Shortcut,
  stamping: Stamping,
  waiting: ProofOnly<SpecSet<u64>>,
) {
  proved require @is_filing(waiting, before) and @awaits(work, waiting)
  proved require if stamping is :keep { @stamps.is_expired(before) and @is_spare(before, waiting) }
  claim @is_filing(waiting.without((old work).live), before)
    and @has_slots_of(old self)
    and identical(@history, old @history)

  spec start = self
  spec live = work.live
  proof @journal().lists(work.live, work.merges)
  stamp = if stamping is :keep { before } else { @stamps.issue() }
  if stamping is :restamp { @redirect_all(work, stamp) }
  @slots.set_shortcut(@slots.at(work.live), stamp)
  @stamps.file(stamp, work)
  proof @filed(start, live, before, waiting)
}
