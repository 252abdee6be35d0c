// Counts the merges that an undo has marked, and has yet to take out of their works.
part of history

pub spec fn History.is_at_rest(self) -> Bool {
  every number: Int { not (@is_marked(number) and @journal.stands(number)) }
}

// How many of a work's merges are marked, up to this number.
pub spec fn History.pending(self, live: u64, number: Int) -> Int {
  opaque

  decreases max(number, 0)
  claim result >= 0

  if number <= 0 { 0 } else { @pending(live, number - 1) + Int(@is_pending(live, number)) }
}

spec fn History.is_pending(self, live: u64, number: Int) -> Bool {
  @is_marked(number) and @journal.belongs(number, live)
}

// A work's live record is listed once for each of its marked merges, at least.
pub spec fn History.is_pending_in(self, lives: [u64]) -> Bool {
  every live: u64 { @pending(live, @journal.size()) <= lives.count_of(live) }
}

// The same merges are marked, and only those have stopped standing.
pub spec fn History.is_settling(self, before: History) -> Bool {
  @has_marks_of(before)
    and @journal.size() == before.journal.size()
    and every number in 1..=@journal.size() {
      @journal.duplicate(number) == before.journal.duplicate(number)
        and @journal.into(number) == before.journal.into(number)
        and (@is_marked(number) or @journal.stands(number) == before.journal.stands(number))
    }
}

// A work's marked merges no longer stand, and the journal is otherwise the same.
pub spec fn History.has_taken_out(self, before: History, live: u64) -> Bool {
  @journal.undoes(before.journal, live) and @has_marks_of(before) and every number: Int {
    @journal.stands(number)
      == (before.journal.stands(number) and not before.is_pending(live, number))
  }
}

proof fn History.pending_is_zero(self, live: u64, last: Int) {
  decreases max(last, 0)
  claim (@pending(live, last) == 0) == every number in 1..=last { not @is_pending(live, number) }

  if last > 0 { @pending_is_zero(live, last - 1) }
}

// Only the merge `extra` can be pending here that wasn't before.
proof fn History.pending_grows(self, before: History, live: u64, extra: Int, last: Int) {
  require every number in 1..=last {
    number == extra or not @is_pending(live, number) or before.is_pending(live, number)
  }

  decreases max(last, 0)
  claim @pending(live, last)
    <= before.pending(live, last) + Int(extra <= last and @is_pending(live, extra))

  if last > 0 { @pending_grows(before, live, extra, last - 1) }
}

pub proof fn History.nothing_pending(self) {
  claim @is_at_rest() == @is_pending_in([])

  if @is_at_rest() {} else if @is_pending_in([]) {
    prove every number: Int { not (@is_marked(number) and @journal.stands(number)) } by {
      @pending_is_zero(@journal.work(number), @journal.size())
    }
  }
}

pub proof fn History.one_more_pending(self, before: History, marked: Number, lives: [u64]) {
  require before.is_pending_in(lives), @journal == before.journal
  require every number: Int {
    @is_marked(number) == (number == marked or before.is_marked(number))
  }

  claim @is_pending_in(lives + [@journal.work(marked)])

  prove every live: u64 {
    @pending(live, @journal.size()) <= lives.count_of(live) + Int(live == @journal.work(marked))
  } by {
    @pending_grows(before, live, marked, @journal.size())
  }
}

// Taking out one work's merges leaves none of them pending, and no more of any other's.
pub proof fn History.fewer_pending(self, before: History, taken: u64, live: u64) {
  require @has_taken_out(before, taken)
  claim @pending(live, @journal.size())
    <= if live == taken { 0 } else { before.pending(live, @journal.size()) }

  prove every number in 1..=@journal.size() {
    not @is_pending(live, number) or (live != taken and before.is_pending(live, number))
  } by {
    @journal.spares_others(before.journal, taken, @journal.size(), @journal.into(number))
  }
}

proof fn History.marked_up_to(self, live: u64, merges: [Number], last: Int) {
  require last >= 0,
    has_no_repeats(merges),
    every number in merges { @journal.belongs(number, live) }
  decreases last
  claim merges.count(number => number <= last and @is_marked(number)) <= @pending(live, last)

  if last == 0 { return }
  @marked_up_to(live, merges, last - 1)
}

pub proof fn History.marked_are_pending(self, live: u64, merges: [Number]) {
  require @journal.is_work(live, merges)
  claim @count_marked(merges) <= @pending(live, @journal.size())

  @marked_up_to(live, merges, @journal.size())
}
