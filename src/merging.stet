// Joins two works.
part of works

// Records a merge of two identifiers, given the records that they lead to.
pub inline fn Works.merge(
  edit self,
  duplicate: u64,
  into: u64,
  retired: Record,
  survivor: Record,
) -> Number {
  // Neither record leads anywhere yet, so a link between them can't close a loop.
  require @is_live(retired), @is_live(survivor)

  is_redundant = retired.id == survivor.id
  entry = Entry {
    duplicate,
    into,
    retired: retired.id,
    status: if is_redundant { :redundant } else { :effective },
    introduces_duplicate: not is_redundant and @is_alone(retired),
    introduces_into: @is_alone(survivor),
  }

  if @slots.shortcut(retired.at).is_direct() and @slots.shortcut(survivor.at).is_direct() {
    @join_small(retired, survivor, entry)
  } else {
    @join_large(retired, survivor, entry)
  }
}

inline fn Works.is_live(self, record: Record) -> Bool {
  @stamps.target(@slots.shortcut(record.at)) == record.id
}

inline fn Works.is_alone(self, record: Record) -> Bool {
  shortcut = @slots.shortcut(record.at)
  if shortcut.is_direct() {
    @slots.link(record.at) == 0
  } else {
    @stamps.work(shortcut).merges.is_empty()
  }
}

inline fn Works.join_small(edit self, retired: Record, survivor: Record, entry: Entry) -> Number {
  var last = @slots.link(survivor.at), count = @history.count(last) + 1
  if retired.id != survivor.id {
    moved = @slots.link(retired.at)
    if moved != 0 {
      count += @history.count(moved)
      @redirect_chain(moved, Shortcut(survivor.id), last)
      last = moved
    }

    @slots.set_shortcut(retired.at, Shortcut(survivor.id))
  }

  number = @history.record(Entry { ..entry, previous: last, count })
  @slots.set_link(retired.at, number)
  @slots.set_link(survivor.at, number)
  if count > @limits.small_work { @enlarge(survivor) }
  number
}

// Gives a small work's aliases another shortcut, and chains its merges after `previous`.
fn Works.redirect_chain(edit self, last: Number, to: Shortcut, previous: Number) {
  var first = last
  @history.each_chained(last, (number, entry) => {
    @slots.prefetch(entry.retired)
    first = number
  })

  @history.each_chained(last, (_, entry) => redirect(edit @slots, entry, to))
  @history.set_previous(first, previous)
}

// Gives a small work a stamp.
fn Works.enlarge(edit self, record: Record) {
  work = @take_work(record)
  stamp = @stamps.issue()
  @redirect_all(work.merges, stamp)
  @file_large(work, stamp)
}

fn Works.join_large(edit self, retired: Record, survivor: Record, entry: Entry) -> Number {
  number = @history.record(entry)
  (kept, moved) = if @weight(retired) > @weight(survivor) {
    (retired, survivor)
  } else {
    (survivor, retired)
  }

  stamp = @slots.shortcut(kept.at)
  var work = @stamps.take_work(stamp)
  if retired.id != survivor.id {
    before = @slots.shortcut(moved.at)
    merges = @take_work(moved).merges
    if before.is_direct() or merges.size <= @limits.restamped_at_once {
      @redirect_all(merges, stamp)
      @stamps.release(before)
    }

    if not merges.is_empty() {
      work.seam = Seam { number, at: work.merges.size, first: kept.id, second: moved.id }
      work.merges.extend(merges)
    }

    @slots.set_shortcut(moved.at, stamp)
    @slots.set_link(retired.at, number)
  }

  work.live = survivor.id
  work.merges.push(number)
  @stamps.file(stamp, work)
  number
}

// In a merge, the heavier work keeps its stamp.
fn Works.weight(self, record: Record) -> Int {
  shortcut = @slots.shortcut(record.at)
  if shortcut.is_direct() { -1 } else { @stamps.work(shortcut).merges.size }
}
