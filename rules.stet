// The terms that the table's claims use, and the rules that hold for every table.
part of redirects

// The plain version. Only claims can use these two.
pub type Journal = journal.Journal
pub type Logged = journal.Logged

// The changes that a save and its updates list. It's also only for claims.
pub type Listed = changes.Listed

// Every merge that has been recorded, and whether it still stands.
pub spec fn Table.journal(self) -> Journal { @works.journal() }

pub spec fn Table.knows(self, id: Id) -> Bool { @works.knows(id) }
pub spec fn Table.is_declared(self, a: Id, b: Id) -> Bool { @distinctions.has(a, b) }
pub spec fn Table.stands(self, merge: MergeId) -> Bool { @journal().stands(u32(merge)) }
pub spec fn Table.max_size(self) -> Int { @works.limits.identifiers }
pub spec fn Table.max_merges(self) -> Int { @works.limits.merges }

// Where an identifier leads if the merges that stand are made in order, from the start.
pub spec fn Table.answer(self, id: Id) -> Id? {
  if @knows(id) { @journal().live(id) } else { none }
}

// Every known identifier leads to a known record, which leads to itself.
pub proof fn leads_to_a_live_record(table: Table, id: Id) {
  claim (table.answer(id) is not none) == table.knows(id)
  claim if table.answer(id) is some(live) { table.answer(live) == live }

  // The invariant gives each identifier's live record a slot, and no merge has retired that record.
  table.works.knows_live(id)
}

// Two identifiers that were declared distinct never lead to the same record.
pub proof fn distinct_records_stay_apart(table: Table, a: Id, b: Id) {
  require table.is_declared(a, b)
  claim if table.answer(a) is some(live) { table.answer(b) != live }

  // Every merge has kept the declarations true, and an undo only splits works.
  table.distinctions.keeps_apart(table.journal(), a, b)
}

pub spec fn Table.is_new(self) -> Bool {
  @size() == 0 and @journal().size() == 0 and @stored() is none and every a: Id {
    not @knows(a) and every b: Id { not @is_declared(a, b) }
  }
}

pub spec fn Table.keeps_all_of(self, before: Table) -> Bool {
  @max_size() == before.max_size() and @max_merges() == before.max_merges() and every a: Id {
    (@knows(a) or not before.knows(a))
      and every b: Id { @is_declared(a, b) or not before.is_declared(a, b) }
  }
}

pub spec fn Table.has_ids_of(self, other: Table) -> Bool {
  @size() == other.size() and every id: Id { @knows(id) == other.knows(id) }
}

pub spec fn Table.has_merges_of(self, other: Table) -> Bool { @journal() == other.journal() }

pub spec fn Table.has_declarations_of(self, other: Table) -> Bool {
  every a: Id {
    every b: Id { @is_declared(a, b) == other.is_declared(a, b) }
  }
}

// The two have the same identifiers, merges and declarations, which decide every answer.
pub spec fn Table.is_as(self, other: Table) -> Bool {
  @has_ids_of(other) and @has_merges_of(other) and @has_declarations_of(other)
}

pub spec fn Table.has_declared(self, before: Table, a: Id, b: Id) -> Bool {
  every x: Id {
    every y: Id {
      @is_declared(x, y) == (before.is_declared(x, y) or (x, y) == (a, b) or (x, y) == (b, a))
    }
  }
}

// These are just the old identifiers that lead where `id` does, in ascending order.
pub spec fn Table.are_aliases(self, aliases: [Id], id: Id) -> Bool {
  (every other: Id {
    aliases.has(other) == (@answer(other) == @answer(id) and @answer(other) != other)
  }) and every i in 1..aliases.size { aliases[i - 1] < aliases[i] }
}

// These are just the merges that stand in the work that `id` leads to, oldest first.
pub spec fn Table.are_merges(self, merges: [Merge], id: Id) -> Bool {
  (every number: u32 {
    merges.any(merge => u32(merge.id) == number)
      == (@journal().stands(number) and @answer(id) == @journal().work(number))
  })
    and (every merge in merges {
      merge.duplicate == @journal().duplicate(u32(merge.id))
        and merge.into == @journal().into(u32(merge.id))
    })
    and every i in 1..merges.size { u32(merges[i - 1].id) < u32(merges[i].id) }
}

// Whether a merge would join two identifiers that were declared distinct.
pub spec fn Table.would_join(self, duplicate: Id, into: Id, a: Id, b: Id) -> Bool {
  @is_declared(a, b)
    and @journal().live(a) == @journal().live(duplicate)
    and @journal().live(b) == @journal().live(into)
}

pub spec fn Table.can_merge(self, duplicate: Id, into: Id) -> Bool {
  @knows(duplicate) and @knows(into) and @journal().size() < @max_merges() and every a: Id {
    every b: Id { not @would_join(duplicate, into, a, b) }
  }
}

// The entries of a group that get a merge: each at its first place, and not the one to keep.
pub spec fn merged_in(duplicates: [Id], into: Id) -> [Id] {
  decreases duplicates.size
  claim every id: Id { result.has(id) == (id != into and duplicates.has(id)) }

  last = duplicates.last() else return []
  earlier = duplicates[..duplicates.size - 1]
  merged_in(earlier, into) + if last == into or earlier.has(last) { [] } else { [last] }
}

// Whether a group would join two identifiers that were declared distinct.
pub spec fn Table.would_gather(self, duplicates: [Id], into: Id, a: Id, b: Id) -> Bool {
  @is_declared(a, b)
    and @journal().is_in_group(a, duplicates, into)
    and @journal().is_in_group(b, duplicates, into)
}

pub spec fn Table.knows_group(self, duplicates: [Id], into: Id) -> Bool {
  @knows(into) and every duplicate in duplicates { @knows(duplicate) }
}

pub spec fn Table.has_numbers_for(self, duplicates: [Id], into: Id) -> Bool {
  @journal().size() + merged_in(duplicates, into).size <= @max_merges()
}

pub spec fn Table.can_merge_all(self, duplicates: [Id], into: Id) -> Bool {
  @knows_group(duplicates, into) and @has_numbers_for(duplicates, into) and every a: Id {
    every b: Id { not @would_gather(duplicates, into, a, b) }
  }
}

// Each of these four says that a refusal gives a true reason.
pub spec fn Table.refuses_merge(self, duplicate: Id, into: Id, refusal: Refusal) -> Bool {
  match refusal {
    :unknown_id(id) => (id == duplicate or id == into) and not @knows(id)
    :full => @journal().size() >= @max_merges()
    :declared_distinct(a, b) => @would_join(duplicate, into, a, b) and every x: Id {
      every y: Id { not @would_join(duplicate, into, x, y) or (a, b) <= (x, y) }
    }
    else => false
  }
}

pub spec fn Table.refuses_group(self, duplicates: [Id], into: Id, refusal: Refusal) -> Bool {
  match refusal {
    :unknown_id(id) => not @knows(id)
      and id == (duplicates.first_where(other => other != into and not @knows(other)) else into)
    :full => @knows_group(duplicates, into) and not @has_numbers_for(duplicates, into)
    :declared_distinct(a, b) => @knows_group(duplicates, into)
      and @has_numbers_for(duplicates, into)
      and @would_gather(duplicates, into, a, b)
    else => false
  }
}

pub spec fn Table.refuses_undo(self, merges: [MergeId], refusal: Refusal) -> Bool {
  match refusal {
    :unknown_merge(merge) => merges.has(merge) and not 1 <= u32(merge) <= @journal().size()
    :already_undone(merge) =>
      merges.has(merge) and 1 <= u32(merge) <= @journal().size() and not @stands(merge)
    else => false
  }
}

pub spec fn Table.refuses_declaration(self, a: Id, b: Id, refusal: Refusal) -> Bool {
  match refusal {
    :unknown_id(id) => (id == a or id == b) and not @knows(id)
    :same_record(live) => @answer(a) == live and @answer(b) == live
    else => false
  }
}

// What the pieces list, from the table's latest save or opening to its latest update.
pub spec fn Table.stored(self) -> Listed? {
  if @unsaved is some(unsaved) { unsaved.stored } else { none }
}

pub spec fn listed_in(piece: [u8]) -> Listed { encoding.listed_in(piece) }

pub spec fn listed_by(save: [u8], updates: [List<u8>]) -> Listed {
  decreases updates.size

  last = updates.last() else return listed_in(save)
  listed_by(save, updates[..updates.size - 1]).then(listed_in(last))
}

// The update says that it comes after as many changes as these.
pub spec fn starts_after(update: [u8], earlier: Listed) -> Bool {
  encoding.start_count_in(update) is not none and encoding.may_follow(update, earlier)
}

// Each update that says how many changes come before it has that many in the pieces before it.
pub spec fn are_in_sequence(save: [u8], updates: [List<u8>]) -> Bool {
  every i, update in updates { encoding.may_follow(update, listed_by(save, updates[..i])) }
}

// A table gave these updates after the save, and `given` is any choice of them in any order, whose
// last is `updates[last]`. If that opens, it lists just what the table had given by then.
pub proof fn no_update_is_missed(save: [u8], updates: [List<u8>], given: [List<u8>], last: Int) {
  require every i, update in updates { starts_after(update, listed_by(save, updates[..i])) }
  require listed_by(save, updates).size() < 1 << 64
  require every update in given { updates.has(update) }
  require 0 <= last < updates.size and given.size > 0 and given[given.size - 1] == updates[last]
  require are_in_sequence(save, given)
  decreases given.size
  claim listed_by(save, given) == listed_by(save, updates[..last + 1])

  // The pieces before the last list what the table had given at some point. That has the same count
  // as where the last one starts, so it's the same point.
  spec earlier = given[..given.size - 1]
  if earlier.size == 0 {
    same_count_lists_the_same(save, updates, 0, last)
  } else {
    spec previous = updates.find(earlier[earlier.size - 1]) else 0
    no_update_is_missed(save, updates, earlier, previous)
    same_count_lists_the_same(save, updates, previous + 1, last)
  }
}

// The table has just these identifiers, merges and declarations, with just these merges undone.
pub spec fn Table.holds(self, listed: Listed) -> Bool {
  (every id: Id { listed.added.has(id) == @knows(id) })
    and listed.merges.size == @journal().size()
    and @journal().starts_with(listed.merges)
    and (every number: Number { listed.undone.has(number) == @journal().is_undone(number) })
    and every a: Id {
      every b: Id {
        listed.declared.has((a, b)) == (a < b and @is_declared(a, b))
      }
    }
}

// So an opened table has what the original had, and those decide every answer.
pub proof fn holding_the_same(original: Table, opened: Table, listed: Listed) {
  require original.holds(listed), opened.holds(listed)
  claim opened.is_as(original) and every id: Id { opened.answer(id) == original.answer(id) }

  opened.works.has_size_of(original.works)
  prove every number in 1..=opened.journal().size() {
    opened.journal().merge(number) == original.journal().merge(number)
  }
}
