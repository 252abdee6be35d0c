// What ties a table to its pieces between updates, and while it's being opened.
part of redirects

// Whatever isn't stored yet is waiting for the next update.
spec fn Unsaved.completes(self, works: Works, distinctions: Distinctions) -> Bool {
  (every id: Id { (@stored.added.has(id) or @added.has(id)) == works.knows(id) })
    and @stored.merges.size == @merge_count
    and works.journal().starts_with(@stored.merges)
    and (every number: Number {
      (@stored.undone.has(number) or @undone.has(number)) == works.journal().is_undone(number)
    })
    and every a: Id {
      every b: Id {
        (@stored.declared.has((a, b)) or @declared.has((a, b)))
          == (a < b and distinctions.has(a, b))
      }
    }
}

// The table holds what's listed, except that the merges which are undone are those in `is_undone`.
spec fn Table.has_restored(self, listed: Listed, is_undone: [Bool]) -> Bool {
  @unsaved is none
    and (every id: Id { listed.added.has(id) == @knows(id) })
    and listed.merges.size == @journal().size() <= is_undone.size
    and @journal().starts_with(listed.merges)
    and (every number in 1..=@journal().size() {
      @journal().stands(number) != is_undone[number - 1]
    })
    and every a: Id {
      every b: Id {
        listed.declared.has((a, b)) == (a < b and @is_declared(a, b))
      }
    }
}
