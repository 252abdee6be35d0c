// What ties a table to its pieces between updates, and while it's being opened.
part of redirects

// Whatever isn't stored yet is waiting for the next update.
spec fn Unsaved.completes(self, works: Works, distinctions: Distinctions) -> Bool {
  (every id: Id { (@stored.added.has(id) or @added.has(id)) == works.knows(id) })
    and @start.counts(@stored)
    and works.journal().starts_with(@stored.merges)
    and (every number: Number {
      (@stored.undone.has(number) or @undone.has(number)) == works.journal().is_undone(number)
    })
    and every a: Id {
      every b: Id {
        (@stored.declared.has((a, b)) or @declared.has((a, b)))
          == (a < b and distinctions.has(a, b))
      }
    }
}

// The table holds what's listed, except that the merges which are undone are those in `is_undone`.
spec fn Table.has_restored(self, listed: Listed, is_undone: [Bool]) -> Bool {
  @unsaved is none
    and (every id: Id { listed.added.has(id) == @knows(id) })
    and listed.merges.size == @journal().size() <= is_undone.size
    and @journal().starts_with(listed.merges)
    and (every number in 1..=@journal().size() {
      @journal().stands(number) != is_undone[number - 1]
    })
    and every a: Id {
      every b: Id {
        listed.declared.has((a, b)) == (a < b and @is_declared(a, b))
      }
    }
}

// Later updates only add to the lists, so if they leave the size alone they list nothing.
proof fn lists_grow(save: [u8], updates: [List<u8>], a: Int, b: Int) {
  spec first = listed_by(save, updates[..a])
  spec second = listed_by(save, updates[..b])

  require 0 <= a <= b <= updates.size
  decreases b

  claim first.size() < second.size() or first == second

  if a < b { lists_grow(save, updates, a, b - 1) }
}

proof fn same_count_lists_the_same(save: [u8], updates: [List<u8>], a: Int, b: Int) {
  spec first = listed_by(save, updates[..a])
  spec second = listed_by(save, updates[..b])

  require 0 <= a <= updates.size and 0 <= b <= updates.size
  require listed_by(save, updates).size() < 1 << 64

  claim first.count() != second.count() or first == second

  lists_grow(save, updates, min(a, b), max(a, b))
  lists_grow(save, updates, max(a, b), updates.size)
}
