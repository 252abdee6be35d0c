// What a save or an update lists. A save has the changes that make its table from an empty one.
import sorted/numbers
import ./history { Number }
import ./pair { Pair }

pub data Changes {
  added: List<u64> = [],
  merges: List<Pair> = [],  // Each one's `duplicate` and `into`, oldest first.
  undone: List<Number> = [],
  declared: List<Pair> = [],  // The lower identifier is first.
}

// The same lists for proofs, which join those of several pieces.
pub spec data Listed {
  added: List<u64>,
  merges: List<Pair>,
  undone: List<Number>,
  declared: List<Pair>,
}

pub spec fn Changes.listed(self) -> Listed {
  Listed { added: @added, merges: @merges, undone: @undone, declared: @declared }
}

pub spec fn Changes.name_lower_first(self) -> Bool {
  every pair in @declared { pair.0 < pair.1 }
}

pub spec fn Listed.size(self) -> Int { @added.size + @merges.size + @undone.size + @declared.size }

// The size as the format gives it.
pub spec fn Listed.count(self) -> Int { @size() % (1 << 64) }

pub spec fn Listed.then(self, later: Listed) -> Listed {
  Listed {
    added: @added + later.added,
    merges: @merges + later.merges,
    undone: @undone + later.undone,
    declared: @declared + later.declared,
  }
}

// Whether they're in the one order that a save or an update has, with no repeats.
pub fn Changes.are_in_order(self) -> Bool {
  is_increasing(@added)
    and is_increasing(@undone)
    and is_increasing(@declared)
    and @declared.all(((a, b)) => a < b)
}

fn is_increasing<T: Ordered>(items: [T]) -> Bool {
  for i in 1..items.size {
    if items[i - 1] >= items[i] { return false }
  }

  true
}

pub fn Changes.sort(edit self) {
  claim @merges == old @merges
  claim @listed().size() == (old self).listed().size()
  claim every id: u64 { @added.has(id) == (old @added).has(id) }
  claim every number: Number { @undone.has(number) == (old @undone).has(number) }
  claim every pair: Pair { @declared.has(pair) == (old @declared).has(pair) }

  numbers.sort_u64s(edit @added)
  numbers.sort_u32s(edit @undone)
  @declared.sort()
}
