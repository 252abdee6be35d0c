// What the bytes of a save or an update say.
part of encoding

// A number that isn't all there counts as 0.
spec fn word_in(bytes: [u8], at: Int) -> u64 {
  opaque

  if 0 <= at <= bytes.size - 8 { bytes.load_le64(at) } else { 0 }
}

spec fn number_in(bytes: [u8], at: Int) -> u32 {
  opaque

  if 0 <= at <= bytes.size - 4 { bytes.load_le32(at) } else { 0 }
}

spec fn pair_in(bytes: [u8], at: Int) -> Pair { (word_in(bytes, at), word_in(bytes, at + 8)) }

pub spec fn listed_in(bytes: [u8]) -> Listed {
  opaque

  added: Int = word_in(bytes, counts_at)
  merges: Int = word_in(bytes, counts_at + 8)
  undone: Int = word_in(bytes, counts_at + 16)
  declared: Int = word_in(bytes, counts_at + 24)
  merges_at = header_size + 8 * added
  undone_at = merges_at + 16 * merges
  declared_at = undone_at + 4 * undone
  Listed {
    added: range_list(0, added).map(i => word_in(bytes, header_size + 8 * i)),
    merges: range_list(0, merges).map(i => pair_in(bytes, merges_at + 16 * i)),
    undone: range_list(0, undone).map(i => number_in(bytes, undone_at + 4 * i)),
    declared: range_list(0, declared).map(i => pair_in(bytes, declared_at + 16 * i)),
  }
}

pub spec fn start_count_in(bytes: [u8]) -> u64? {
  opaque

  at = bytes.size - checksum_size - start_count_size
  if number_in(bytes, version_at) == 1 { none } else { word_in(bytes, at) }
}

// If the piece says how many changes come before it, that's how many are listed here.
pub spec fn may_follow(bytes: [u8], earlier: Listed) -> Bool {
  if start_count_in(bytes) is some(count) { count == earlier.count() } else { true }
}

// Appending has left every number that was there as it was.
spec fn extends(bytes: [u8], before: [u8]) -> Bool {
  (every at in 0..before.size - 7 { word_in(bytes, at) == word_in(before, at) })
    and every at in 0..before.size - 3 { number_in(bytes, at) == number_in(before, at) }
}
