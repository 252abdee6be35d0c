// A small set of identifiers that may wrongly say that it has one, but never that it hasn't. Each
// identifier sets two bits of one word.

pub type Filter { words: List<u64>, room: Int } where words.size > 0

// With `capacity` identifiers in it, it's wrong about one in twenty of the others.
pub fn Filter.new(capacity: Size) -> Filter {
  Filter { words: List.filled(capacity / 8 + 1, 0), room: capacity }
}

// Returns an identifier's word, and its bits there.
inline fn place(word_count: Size, id: u64) -> (Size, u64) {
  hash = (id ^ (id >> 32)) *% 0x9e37_79b9_7f4a_7c15
  bits = (u64(1) << ((hash >> 26) & 63)) | (u64(1) << ((hash >> 32) & 63))
  (Size(hash.mul_high(u64(word_count))), bits)
}

pub spec fn Filter.has(self, id: u64) -> Bool {
  opaque

  (word, bits) = place(@words.size, id)
  word < @words.size and @words[word] & bits == bits
}

pub inline fn Filter.may_have(self, id: u64) -> Bool {
  claim result == @has(id)

  (word, bits) = place(@words.size, id)
  @words[word] & bits == bits
}

pub inline fn Filter.prefetch(self, id: u64) { @words.prefetch(place(@words.size, id).0) }

// A full filter still works, but is wrong more often.
pub fn Filter.is_full(self) -> Bool { @room <= 0 }

pub inline fn Filter.add(edit self, id: u64) {
  claim @has(id) and every other: u64 { @has(other) or not (old self).has(other) }

  (word, bits) = place(@words.size, id)
  @words[word] |= bits
  @room -= 1
}

test "it has whatever was added, even past its capacity" (capacity: u8, ids: List<u64>) {
  var filter = Filter(capacity)
  for id in ids { filter.add(id) }
  expect ids.all(id => filter.may_have(id))
}
