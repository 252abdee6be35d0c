// A point in a table's history, where one piece ends and the next update starts.
import splitmix
import ./changes { Changes, Listed }

// What a table held at that point. `Point {}` is the empty table, where every save starts.
pub data Point {
  // A sum with a term for each thing that's held, so it doesn't depend on the order of the changes,
  // or on how they were divided into updates. It's part of the format.
  fingerprint: u64 = 0,
  // Every change raises this, so it tells apart any two points in one table's history, which a
  // fingerprint can't. The format takes it modulo 2^64, which is more than a table has room for.
  change_count: u64 = 0,
  merge_count: Size = 0,  // The numbers of later merges carry on from this.
}

// Its counts are those of a table that holds what's listed.
pub spec fn Point.counts(self, listed: Listed) -> Bool {
  @change_count == listed.count() and @merge_count == listed.merges.size
}

// Returns the point that these changes lead to.
pub inline fn Point.after(self, changes: Changes) -> Point {
  claim result.change_count == (@change_count + changes.listed().size()) % (1 << 64)
  claim result.merge_count == @merge_count + changes.merges.size

  Changes { added, merges, undone, declared } = changes
  var sum = @fingerprint
  for id in added { sum = sum +% term(1, [id]) }
  for i, (duplicate, into) in merges {
    sum = sum +% term(2, [u64(@merge_count + i + 1), duplicate, into])
  }

  for number in undone { sum = sum +% term(3, [u64(number)]) }
  for (a, b) in declared { sum = sum +% term(4, [a, b]) }
  Point {
    fingerprint: sum,
    change_count: @change_count +% u64(added.size + merges.size + undone.size + declared.size),
    merge_count: @merge_count + merges.size,
  }
}

inline fn term(tag: u64, words: [u64]) -> u64 {
  var hash = splitmix.mix(tag)
  for word in words { hash = splitmix.mix(hash ^ word) }
  hash
}
