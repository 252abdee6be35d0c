// What ties the entries to the journal.
part of history

// The entry says what this merge does in the journal.
pub spec fn Entry.tells(self, journal: Journal, number: Int) -> Bool {
  @duplicate == journal.duplicate(number)
    and @into == journal.into(number)
    and if journal.stands(number) {
      @retired == journal.retired(number)
        and @status.retires == journal.retires(number)
        and @introduces_into == not journal.is_named_by(number - 1, @into)
        and @introduces_duplicate
          == (@duplicate != @into and not journal.is_named_by(number - 1, @duplicate))
    } else {
      @status.is_undone
    }
}

// The entry says what its merge would do if it came next.
pub spec fn Entry.comes_next(self, journal: Journal) -> Bool {
  not @status.is_undone
    and @retired == journal.live(@duplicate)
    and @status.retires == (journal.live(@duplicate) != journal.live(@into))
    and @introduces_into == not journal.is_named_by(journal.size(), @into)
    and @introduces_duplicate
      == (@duplicate != @into and not journal.is_named_by(journal.size(), @duplicate))
}

spec fn are_faithful(entries: [Entry], journal: Journal) -> Bool {
  every number in 1..=entries.size { entries[number - 1].tells(journal, number) }
}

pub spec fn History.previous(self, number: Int) -> Number {
  if 1 <= number <= @entries.size { @entries[number - 1].previous } else { 0 }
}

// An undo first marks its merges. Each stands in the journal until its work has been split.
pub spec fn History.is_marked(self, number: Int) -> Bool {
  1 <= number <= @entries.size and @entries[number - 1].status.is_undone
}

pub spec fn History.count_marked(self, merges: [Number]) -> Int {
  merges.count(number => @is_marked(number))
}

pub spec fn History.has_marks_of(self, other: History) -> Bool {
  every number: Int { @is_marked(number) == other.is_marked(number) }
}

pub spec fn History.has_chains_of(self, other: History) -> Bool {
  every number: Int { @previous(number) == other.previous(number) }
}

// These are the merges that are chained to `last`, from the first.
pub spec fn History.is_chain(self, last: Number, merges: [Number]) -> Bool {
  last == (merges.last() else 0) and every i, number in merges {
    number != 0 and @previous(number) == if i == 0 { 0 } else { merges[i - 1] }
  }
}

pub spec fn has_no_repeats(merges: [Number]) -> Bool {
  every j in 0..merges.size {
    every i in 0..j { merges[i] != merges[j] }
  }
}
