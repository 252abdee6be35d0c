// The merges that have been recorded, by number.

// Merges are numbered from 1 in the order that they're recorded, and 0 stands for none.
pub type Number = u32

// A merge as the curator named it, and what it did. Two of these fit in a cache line.
pub data Entry {
  duplicate: u64,
  into: u64,
  retired: u64,  // The record that `duplicate` led to, which it redirects unless it's redundant.
  // In a small work, the merge before this one, and how many there are with this one.
  previous: Number = 0,
  count: u8 = 0,
  status: Status,
  // Whether it's the first merge to name each identifier. If they're the same, `into` counts.
  introduces_duplicate: Bool,
  introduces_into: Bool,
}

// A merge is redundant if earlier ones had already joined its identifiers. Once it's undone, it's
// `withdrawn` if it was effective, since taking it out of its work needs to know.
pub table Status | retires: Bool | is_undone: Bool {
  effective      | true          | false
  redundant      | false         | false
  withdrawn      | true          | true
  dropped        | false         | true
}

pub type History { entries: List<Entry> }

pub fn History.new() -> History { History { entries: [] } }

pub fn History.entry(self, number: Number) -> edit Entry { @entries[Int(number) - 1] }
pub inline fn History.prefetch(self, number: Number) { @entries.prefetch(Int(number) - 1) }

pub fn History.size(self) -> Size { @entries.size }
pub fn History.has(self, number: Number) -> Bool { 1 <= number <= @entries.size }
pub fn History.is_undone(self, number: Number) -> Bool { @entry(number).status.is_undone }

pub inline fn History.record(edit self, entry: Entry) -> Number {
  @entries.push(entry)
  Number(@entries.size)
}

// Marks a merge as undone. The caller has to take it out of its work.
pub fn History.withdraw(edit self, number: Number) {
  edit entry = @entry(number)
  entry.status = if entry.status.retires { :withdrawn } else { :dropped }
}

// How many merges a small work has, given the last of them.
pub fn History.count(self, last: Number) -> u8 {
  if last == 0 { 0 } else { @entry(last).count }
}

// Visits a small work's merges, from the last to the first.
pub inline fn History.each_chained(self, last: Number, visit: fn(Number, Entry)) {
  var number = last
  while number != 0 {
    visit(number, @entry(number))
    number = @entry(number).previous
  }
}

// How far ahead a loop over a work's merges starts loading them.
pub const lookahead = 16

pub inline fn History.each_listed(self, merges: [Number], visit: fn(Number, Entry)) {
  for number in merges.first_items(lookahead) { @prefetch(number) }
  for i, number in merges {
    if merges.get(i + lookahead) is some(later) { @prefetch(later) }
    visit(number, @entry(number))
  }
}

// Adds a small work's merges to a list, from the first to the last.
pub fn History.unchain(self, last: Number, edit merges: List<Number>) {
  start = merges.size
  @each_chained(last, (number, _) => merges.push(number))
  merges[start..].reverse()
}

// Makes these the merges of a small work, and returns the last of them.
pub fn History.chain(edit self, merges: [Number]) -> Number {
  var last: Number = 0
  for i, number in merges {
    edit entry = @entry(number)
    (entry.previous, entry.count) = (last, u8(i + 1))
    last = number
  }

  last
}
