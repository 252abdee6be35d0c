// The plain version that the table is proved against. It's only what the curators said, with no
// links or shortcuts, and it works out every answer from the start. None of it is compiled.
part proofs/journal, proofs/listing, proofs/reordering

import ./pair { Pair }

// A merge stands until it's undone.
pub spec data Logged { duplicate: u64, into: u64, stands: Bool }

// Merges are numbered from 1.
pub spec data Journal { merges: List<Logged> }

pub spec fn Journal.size(self) -> Int { @merges.size }

pub spec fn Journal.merge(self, number: Int) -> Logged {
  if 1 <= number <= @size() {
    @merges[number - 1]
  } else {
    Logged { duplicate: 0, into: 0, stands: false }
  }
}

pub spec fn Journal.duplicate(self, number: Int) -> u64 { @merge(number).duplicate }
pub spec fn Journal.into(self, number: Int) -> u64 { @merge(number).into }
pub spec fn Journal.stands(self, number: Int) -> Bool { @merge(number).stands }

pub spec fn Journal.is_undone(self, number: Int) -> Bool {
  1 <= number <= @size() and not @stands(number)
}

// Its first merges name these identifiers, whether or not they stand.
pub spec fn Journal.starts_with(self, pairs: [Pair]) -> Bool {
  pairs.size <= @size() and every i, pair in pairs { pair == (@duplicate(i + 1), @into(i + 1)) }
}

// An identifier's live record, after the merges up to this number. A merge takes whatever led to
// its duplicate's record, and sends it to the other's.
pub spec fn Journal.live_at(self, number: Int, id: u64) -> u64 {
  opaque

  decreases max(number, 0)

  if number <= 0 { return id }
  before = @live_at(number - 1, id)
  if @stands(number) and before == @live_at(number - 1, @duplicate(number)) {
    @live_at(number - 1, @into(number))
  } else {
    before
  }
}

pub spec fn Journal.live(self, id: u64) -> u64 { @live_at(@size(), id) }

// The live record of the work that a merge is part of.
pub spec fn Journal.work(self, number: Int) -> u64 { @live(@into(number)) }

pub spec fn Journal.with_merge(self, duplicate: u64, into: u64) -> Journal {
  Journal { merges: @merges + [Logged { duplicate, into, stands: true }] }
}

// The journal after each duplicate is merged singly, in order.
pub spec fn Journal.with_merges(self, duplicates: [u64], into: u64) -> Journal {
  decreases duplicates.size

  last = duplicates.last() else return self
  @with_merges(duplicates[..duplicates.size - 1], into).with_merge(last, into)
}

// Whether an identifier shares a record with one of these duplicates, or with `into`.
pub spec fn Journal.is_in_group(self, id: u64, duplicates: [u64], into: u64) -> Bool {
  @live(id) == @live(into) or any duplicate in duplicates { @live(id) == @live(duplicate) }
}

pub spec fn Journal.with_undone(self, duplicate: u64, into: u64) -> Journal {
  Journal { merges: @merges + [Logged { duplicate, into, stands: false }] }
}

// This is `before` with just these merges undone.
pub spec fn Journal.has_undone(self, before: Journal, mistakes: [u32]) -> Bool {
  @size() == before.size() and every number in 1..=@size() {
    @duplicate(number) == before.duplicate(number)
      and @into(number) == before.into(number)
      and @stands(number)
        == (before.stands(number) and not mistakes.any(mistake => mistake == number))
  }
}

// The journal that there would be if this merge alone had never been recorded.
pub spec fn Journal.without(self, number: Int) -> Journal {
  if 1 <= number <= @size() { Journal { merges: @merges.without(number - 1) } } else { self }
}

// The two records that a merge found.
pub spec fn Journal.retired(self, number: Int) -> u64 { @live_at(number - 1, @duplicate(number)) }
pub spec fn Journal.survivor(self, number: Int) -> u64 { @live_at(number - 1, @into(number)) }

pub spec fn Journal.retires(self, number: Int) -> Bool {
  @stands(number) and @retired(number) != @survivor(number)
}

pub spec fn Journal.names(self, number: Int, id: u64) -> Bool {
  @stands(number) and (id == @duplicate(number) or id == @into(number))
}

pub spec fn Journal.is_named_by(self, number: Int, id: u64) -> Bool {
  opaque

  decreases max(number, 0)

  number > 0 and (@names(number, id) or @is_named_by(number - 1, id))
}
