// What a save or an update lists. A save has the changes that make its table from an empty one.
import splitmix
import sorted/numbers
import ./history { Number }

pub type Pair = (u64, u64)

pub data Changes {
  start: u64 = 0,  // The fingerprint of what the table held before them.
  // How many changes it held. A save doesn't say, and nor does an update of the first version.
  start_count: u64? = none,
  added: List<u64> = [],
  merges: List<Pair> = [],  // Each one's `duplicate` and `into`, oldest first.
  undone: List<Number> = [],
  declared: List<Pair> = [],  // The lower identifier is first.
}

// The same lists for proofs, which join those of several pieces.
pub spec data Listed {
  added: List<u64>,
  merges: List<Pair>,
  undone: List<Number>,
  declared: List<Pair>,
}

pub spec fn Changes.listed(self) -> Listed {
  Listed { added: @added, merges: @merges, undone: @undone, declared: @declared }
}

pub spec fn Changes.name_lower_first(self) -> Bool {
  every pair in @declared { pair.0 < pair.1 }
}

pub spec fn Listed.size(self) -> Int { @added.size + @merges.size + @undone.size + @declared.size }

// The size as the format gives it.
pub spec fn Listed.count(self) -> Int { @size() % (1 << 64) }

pub spec fn Listed.then(self, later: Listed) -> Listed {
  Listed {
    added: @added + later.added,
    merges: @merges + later.merges,
    undone: @undone + later.undone,
    declared: @declared + later.declared,
  }
}

// Whether they're in the one order that a save or an update has, with no repeats.
pub fn Changes.are_in_order(self) -> Bool {
  is_increasing(@added)
    and is_increasing(@undone)
    and is_increasing(@declared)
    and @declared.all(((a, b)) => a < b)
}

fn is_increasing<T: Ordered>(items: [T]) -> Bool {
  for i in 1..items.size {
    if items[i - 1] >= items[i] { return false }
  }

  true
}

pub fn Changes.sort(edit self) {
  claim @start == old @start and @start_count == old @start_count and @merges == old @merges
  claim @listed().size() == (old self).listed().size()
  claim every id: u64 { @added.has(id) == (old @added).has(id) }
  claim every number: Number { @undone.has(number) == (old @undone).has(number) }
  claim every pair: Pair { @declared.has(pair) == (old @declared).has(pair) }

  numbers.sort_u64s(edit @added)
  numbers.sort_u32s(edit @undone)
  @declared.sort()
}

// Returns how many changes a table holds after these. Every change raises that count, so it tells
// apart any two points in one table's history, which a fingerprint can't. The format takes it
// modulo 2^64, which is more than a table has room for.
pub fn Changes.count_after(self, earlier: u64) -> u64 {
  claim result == (earlier + @listed().size()) % (1 << 64)

  earlier +% u64(@added.size + @merges.size + @undone.size + @declared.size)
}

// Returns the fingerprint of what a table holds after these changes, given how many merges it had
// before. It's a sum with a term for each thing that's held, so it doesn't depend on the order of
// the changes, or on how they were divided into updates. It's part of the format.
pub fn Changes.end(self, merge_count: Size) -> u64 {
  var sum = @start
  for id in @added { sum = sum +% term(1, [id]) }
  for i, (duplicate, into) in @merges {
    sum = sum +% term(2, [u64(merge_count + i + 1), duplicate, into])
  }

  for number in @undone { sum = sum +% term(3, [u64(number)]) }
  for (a, b) in @declared { sum = sum +% term(4, [a, b]) }
  sum
}

inline fn term(tag: u64, words: [u64]) -> u64 {
  var hash = splitmix.mix(tag)
  for word in words { hash = splitmix.mix(hash ^ word) }
  hash
}
