// Takes merges out of their works, and files what's left.
part of works

// Undoes these merges, which may repeat, and returns the records that their works led to before.
pub fn Works.undo(edit self, mistakes: [Number]) -> List<u64> {
  var affected = List<u64>()
  for i, number in mistakes {
    if mistakes.get(i + 2 * lookahead) is some(later) { @history.prefetch(later) }
    if mistakes.get(i + lookahead) is some(later) { @prefetch(@history.entry(later).into) }
    if @history.is_undone(number) { continue }
    @history.withdraw(number)
    @prefetch(@history.entry(number).duplicate)
    @prefetch(@history.entry(number).into)
    affected.push(@live_id(@history.entry(number).into))
  }

  affected.sort()
  var count = 0
  for i, live in affected {
    count += 1
    if affected.get(i + 1) == live { continue }
    @slots.prefetch_link(live)
    record = Record { id: live, at: @slots.at(live) }
    if count > 1 or not @peel(record) { @split(record, count) }
    count = 0
  }

  affected.dedup()
  affected
}

// Takes out a work's last merge, if that's undone and did no more than add one alias. Returns
// whether it did.
fn Works.peel(edit self, record: Record) -> Bool {
  shortcut = @slots.shortcut(record.at)
  last = if shortcut.is_direct() {
    @slots.link(record.at)
  } else {
    @stamps.work(shortcut).merges.last() else panic("it has an undone merge")
  }

  entry = @history.entry(last)
  if entry.status is :withdrawn
      and entry.introduces_duplicate
      and Shortcut(entry.duplicate).is_direct() {
    alias = @slots.at(entry.duplicate)
    @slots.set_shortcut(alias, Shortcut(entry.duplicate))
    @slots.set_link(alias, 0)
  } else if entry.status is not :dropped {
    return false
  }

  if shortcut.is_direct() {
    @slots.set_link(record.at, entry.previous)
  } else {
    var work = @stamps.take_work(shortcut)
    work.merges.pop()
    @stamps.file(shortcut, work)
  }

  true
}

fn Works.split(edit self, record: Record, undone_count: Size) {
  before = @slots.shortcut(record.at)
  work = @take_work(record)
  for number in work.merges.last_items(lookahead) { @prefetch(@history.entry(number).retired) }
  var large = List<Piece>(), relinked = List<Number>()
  pieces = @history.split(work, undone_count, edit relinked)
  for number in relinked {
    @slots.set_link(@slots.at(@history.entry(number).retired), number)
  }

  for piece in take pieces {
    if @is_small(piece) {
      @file_small(piece, before, proof_only(SpecSet()))
    } else {
      large.push(piece)
    }
  }

  // The largest piece keeps the stamp, unless that would leave too many others to restamp.
  large.sort_by(piece => -piece.merges.size)
  others = large.last_items(max(large.size - 1, 0)).sum(piece => piece.merges.size)
  expires = not before.is_direct() and others > @limits.restamped_at_once
  if large.is_empty() { @stamps.release(before) }
  for i, piece in take large {
    stamping: Stamping = if expires {
      :expire
    } else if i == 0 and not before.is_direct() {
      :keep
    } else {
      :restamp
    }

    @file_large(piece, before, stamping, proof_only(SpecSet()))
  }
}

fn Works.is_small(self, work: Piece) -> Bool {
  work.merges.size <= @limits.small_work and Shortcut(work.live).is_direct()
}
