// What a save or an update lists. A save has the changes that make its table from an empty one.
import sorted/numbers
import ./history { Number }

pub type Pair = (u64, u64)

pub data Changes {
  start: u64 = 0,  // The fingerprint of what the table held before them.
  added: List<u64> = [],
  merges: List<Pair> = [],  // Each one's `duplicate` and `into`, oldest first.
  undone: List<Number> = [],
  declared: List<Pair> = [],  // The lower identifier is first.
}

// Whether they're in the one order that a save or an update has, with no repeats.
pub fn Changes.are_in_order(self) -> Bool {
  is_increasing(@added)
    and is_increasing(@undone)
    and is_increasing(@declared)
    and @declared.all(((a, b)) => a < b)
}

fn is_increasing<T: Ordered>(items: [T]) -> Bool {
  for i in 1..items.size {
    if items[i - 1] >= items[i] { return false }
  }

  true
}

pub fn Changes.sort(edit self) {
  numbers.sort_u64s(edit @added)
  numbers.sort_u32s(edit @undone)
  @declared.sort()
}
