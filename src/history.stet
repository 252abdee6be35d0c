// The merges that have been recorded, by number.
part replay, proofs/history, proofs/marking, proofs/replay

import ./forest { Forest, Node }
import ./journal { Journal, Logged }
import ./pair { Pair }

// Merges are numbered from 1 in the order that they're recorded, and 0 stands for none.
pub type Number = u32

// A merge as the curator named it, and what it did. Two of these fit in a cache line.
pub data Entry {
  duplicate: u64,
  into: u64,
  retired: u64,  // The record that `duplicate` led to, which it redirects unless it's redundant.
  // In a small work, the merge before this one, and how many there are with this one.
  previous: Number = 0,
  count: u8 = 0,
  status: Status,
  // Whether it's the first merge to name each identifier. If they're the same, `into` counts.
  introduces_duplicate: Bool,
  introduces_into: Bool,
}

// A merge is redundant if earlier ones had already joined its identifiers. Once it's undone, it's
// `withdrawn` if it was effective, since taking it out of its work needs to know.
pub table Status | retires: Bool | is_undone: Bool {
  effective      | true          | false
  redundant      | false         | false
  withdrawn      | true          | true
  dropped        | false         | true
}

pub type History { entries: List<Entry>, pub readonly journal: ProofOnly<Journal> }
  claim @entries.size == @journal.size() <= u32.max_value()
  claim are_faithful(@entries, @journal)

pub fn History.new() -> History {
  claim result.journal.size() == 0

  History { entries: [], journal: proof_only(Journal { merges: [] }) }
}

pub inline fn History.entry(self, number: Number) -> Entry {
  claim 1 <= number <= @journal.size() and result.tells(@journal, number)
  claim result == @entries[number - 1]

  @entries[Int(number) - 1]
}

pub inline fn History.prefetch(self, number: Number) { @entries.prefetch(Int(number) - 1) }

pub fn History.size(self) -> Size { @entries.size }
pub fn History.has(self, number: Number) -> Bool { 1 <= number <= @entries.size }
pub fn History.is_undone(self, number: Number) -> Bool { @entry(number).status.is_undone }

// Returns the `duplicate` and `into` of each merge after the first `count`, even if it's undone.
pub fn History.merges_after(self, count: Size) -> List<Pair> {
  claim result.size == @journal.size() - count
  claim every i, pair in result {
    pair == (@journal.duplicate(count + i + 1), @journal.into(count + i + 1))
  }

  @entries[count..].map(entry => (entry.duplicate, entry.into))
}

// Returns the numbers of the merges that are undone.
pub fn History.undone(self) -> List<Number> {
  proved require @is_at_rest()
  claim every number: Number { result.has(number) == @journal.is_undone(number) }

  var numbers = List<Number>()
  for i, entry in @entries {
    if entry.status.is_undone { numbers.push(Number(i + 1)) }
  }

  numbers
}

pub inline fn History.record(edit self, entry: Entry) -> Number {
  proved require entry.comes_next(@journal) and @journal.size() < u32.max_value()
  claim @journal == (old @journal).with_merge(entry.duplicate, entry.into)
    and result == @journal.size()
  claim @has_marks_of(old self)
  claim every number: Int {
    @previous(number) == if number == result { entry.previous } else { (old self).previous(number) }
  }

  number = Number(@entries.size + 1)
  proof @journal.appended(entry.duplicate, entry.into)
  @entries.push(entry)
  @journal = proof_only(@journal.with_merge(entry.duplicate, entry.into))
  number
}

// Records a merge that's already undone, and so is in no work.
pub fn History.record_undone(edit self, duplicate: u64, into: u64) {
  proved require @journal.size() < u32.max_value()
  claim @journal == (old @journal).with_undone(duplicate, into) and @has_chains_of(old self)
  claim every number: Int {
    @is_marked(number) == (number == @journal.size() or (old self).is_marked(number))
  }

  proof @journal.appended_undone(duplicate, into)
  @entries.push(Entry {
    duplicate,
    into,
    retired: duplicate,
    status: :dropped,
    introduces_duplicate: false,
    introduces_into: false,
  })

  @journal = proof_only(@journal.with_undone(duplicate, into))
}

// Marks a merge as undone. The caller has to take it out of its work.
pub fn History.withdraw(edit self, number: Number) {
  claim @journal == old @journal and @has_chains_of(old self)
  claim every other: Int {
    @is_marked(other) == (other == number or (old self).is_marked(other))
  }

  edit entry = @entries[Int(number) - 1]
  entry.status = if entry.status.retires { :withdrawn } else { :dropped }
}

// How many merges a small work has, given the last of them.
pub fn History.count(self, last: Number) -> u8 {
  if last == 0 { 0 } else { @entry(last).count }
}

// How many there will be once another merge has joined two small works.
pub inline fn History.count_joined(self, a: Number, b: Number) -> u8 {
  proved require a <= @journal.size() and b <= @journal.size()

  @count(a) + @count(b) + 1
}

// How far ahead a loop over a work's merges starts loading them.
pub const lookahead = 16

// Returns the records that a work's merges retired, in ascending order.
pub fn History.retired_by(self, merges: [Number], live: ProofOnly<u64>) -> List<u64> {
  proved require @journal.is_work(live, merges)
  claim every id: u64 { result.has(id) == (@journal.live(id) == live and id != live) }
  claim every i in 1..result.size { result[i - 1] < result[i] }

  proof { @journal.aliases_are_retired(live, merges) }

  var retired = List<u64>()
  retired.reserve(merges.size)
  for i, number in merges {
    invariant every id in retired {
      any j in 0..i {
        @journal.retires(merges[j]) and @journal.retired(merges[j]) == id
      }
    }

    invariant every j in 0..i {
      not @journal.retires(merges[j]) or retired.has(@journal.retired(merges[j]))
    }

    invariant every k in 0..retired.size {
      every j in 0..k { retired[j] != retired[k] }
    }

    if merges.get(i + lookahead) is some(later) { @prefetch(later) }
    entry = @entry(number)
    if not entry.status.retires { continue }
    prove every j in 0..i {
      not @journal.retires(merges[j]) or @journal.retired(merges[j]) != entry.retired
    } by {
      @journal.retired_once(merges[j], number)
    }

    retired.push(entry.retired)
  }

  retired.sort()
  retired
}

// Returns a small work's merges, from the first to the last.
pub fn History.unchain(self, last: Number, chain: ProofOnly<List<Number>>) -> List<Number> {
  proved require @is_chain(last, chain) and every number in chain { number <= @journal.size() }
  claim result == chain
  claim never panics

  var merges = List<Number>(), number = last
  merges.reserve(@count(last))
  spec total = chain.size
  while number != 0 {
    invariant merges.size <= chain.size
      and every i, listed in merges { listed == chain[chain.size - 1 - i] }
    invariant number
      == if merges.size == chain.size { 0 } else { chain[chain.size - 1 - merges.size] }
    decreases total - merges.size

    merges.push(number)
    number = @entry(number).previous
  }

  merges.reverse()
  merges
}

// Makes these the merges of a small work, and returns the last of them.
pub fn History.chain(edit self, merges: [Number]) -> Number {
  proved require has_no_repeats(merges)
  claim @journal == old @journal and @has_marks_of(old self) and @is_chain(result, merges)
  claim every other: Number {
    merges.has(other) or @previous(other) == (old self).previous(other)
  }

  var last: Number = 0
  for i, number in merges {
    invariant @journal == old @journal and @has_marks_of(old self) and @is_chain(last, merges[..i])

    @set_previous(number, last)
    @entries[Int(number) - 1].count = u8(i + 1)
    last = number
  }

  last
}

pub inline fn History.set_previous(edit self, number: Number, previous: Number) {
  claim @journal == old @journal and @has_marks_of(old self) and number != 0
  claim every other: Int {
    @previous(other) == if other == number { previous } else { (old self).previous(other) }
  }

  @entries[Int(number) - 1].previous = previous
}
