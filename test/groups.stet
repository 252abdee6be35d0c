// Times `merge_all` against the single merges that it stands for, and prints how long each takes.
import redirects { Id, MergeId, Table }
import ./helpers { check, ids_from, table_of }

const size: Id = 100_000

data Group { duplicates: List<Id>, into: Id }

fn largest_group() {
  var index = table_of(ids_from(0, size + 1))
  start = Clock.monotonic()
  numbers = index.merge_all(ids_from(1, size), into: 0)
  check(Clock.monotonic() - start < 500ms, "too slow")
  check(numbers == ids_from(1, size).map(id => MergeId(u32(id))), "wrong numbers")
  check(index.aliases(0) == ids_from(1, size), "wrong aliases")
  index.undo_all(numbers)
  for id in 0..=size { check(index.peek(id) == id, "a merge wasn't undone") }
}

// Returns how long the groups take, and the save of the table that they give.
fn time(take index: Table, groups: [Group], is_singly: Bool) -> (Duration, List<u8>) {
  start = Clock.monotonic()
  for group in groups {
    if is_singly {
      var numbers = List<MergeId>()
      for duplicate in group.duplicates { numbers.push(index.merge(duplicate, group.into)) }
    } else {
      index.merge_all(group.duplicates, group.into)
    }
  }

  (Clock.monotonic() - start, index.save())
}

// It takes the best of several tries, since the machine may be busy.
fn compare(name: Str, index: Table, groups: [Group]) {
  var best_singly = 1h, best_grouped = 1h
  for _ in 0..7 {
    (singly, expected) = time(copy index, groups, is_singly: true)
    (grouped, save) = time(copy index, groups, is_singly: false)
    check(save == expected, "a different save")
    (best_singly, best_grouped) = (min(best_singly, singly), min(best_grouped, grouped))
  }

  Console.print(
    "{name.pad_end(44)}{best_grouped.micros()} us, and singly {best_singly.micros()} us"
  )
  check(best_grouped < best_singly * 5, "much slower than the single merges")
}

// Groups of this many duplicates, each of which keeps the identifier before them.
fn runs(count: Id) -> List<Group> {
  List.filled_by(Int(size / count), n => {
    into = Id(n) * (count + 1)
    Group { duplicates: ids_from(into + 1, count), into }
  })
}

fn main() {
  largest_group()

  outsider = 2 * size
  var index = table_of(ids_from(0, outsider + 1))
  for count in [1, 8, size] { compare("groups of {count}", index, runs(count)) }

  for id in 0..outsider { index.declare_distinct(id, outsider) }
  for count in [1, 8, size] {
    compare("groups of {count}, all with declarations", index, runs(count))
  }

  // A work's declarations pile up, and would take quadratic time if each call visited them all.
  compare("many declarations on the one to keep", index, ids_from(1, size)
    .map(id => Group { duplicates: [id], into: 0 }))
  compare("many declarations on a duplicate", index, ids_from(1, size)
    .map(id => Group { duplicates: [id - 1], into: id }))
}
