// Adds, merges, undoes, declares and looks up, in small cases that can be followed by hand.
import ./test/helpers { ids_from, table_of }
import ./tests/helpers/tables { resolved }

test "an empty table knows no identifier" { expect not Table().has(each(0, 1, u64.max_value())) }

test "an identifier is added once, even the smallest or the largest" {
  id: Id = each(0, u64.max_value())
  var index = Table()
  expect index.add(id)
  expect not index.add(id)
  expect index.has(id) and index.size() == 1
}

test "it knows exactly the identifiers that were added" (capacity: u8, ids: List<Id>, other: Id) {
  var index = Table(capacity), known = Set<Id>()
  for id in ids {
    expect index.add(id) == not known.has(id)
    known.add(id)
  }

  expect index.size() == known.size and ids.all(id => index.has(id))
  expect index.has(other) == known.has(other)
}

test "a chain of merges leads to its last record" {
  var index = table_of([1, 2, 3, 4])
  index.merge(1, into: 2)
  index.merge(2, into: 3)
  expect index.peek(1) == 3
  expect resolved(edit index) == [3, 3, 3, 4]
  expect index.resolve(5) is none and index.peek(5) is none
}

test "a merge that names aliases joins their whole records" {
  var index = table_of([1, 2, 3, 4])
  index.merge(1, into: 2)
  index.merge(3, into: 4)
  index.merge(1, into: 3)
  expect resolved(edit index) == [4, 4, 4, 4]
}

test "merging a record into itself or its own alias makes no loop" {
  var index = table_of([1, 2])
  index.merge(1, into: 2)
  index.merge(2, into: each(1, 2))
  expect resolved(edit index) == [2, 2]
}

test "adding an alias again doesn't revive it" {
  var index = table_of([1, 2])
  index.merge(1, into: 2)
  expect not index.add(1)
  expect index.resolve(1) == 2
}

test "a merge that names an unknown identifier is refused" {
  var index = table_of([1])
  expect index.merge(1, into: 9) fails :unknown_id(9)
  expect index.merge(8, into: 1) fails :unknown_id(8)
  expect resolved(edit index) == [1]
}

test "if both identifiers of a merge or a declaration are unknown, the refusal names the first" {
  var index = table_of([1])
  expect index.merge(8, into: 9) fails :unknown_id(8)
  expect index.declare_distinct(9, each(8, 9)) fails :unknown_id(9)
}

test "undoing the middle of a shortened chain splits it there" {
  var index = table_of([1, 2, 3, 4])
  index.merge(1, into: 2)
  mistake = index.merge(2, into: 3)
  index.merge(3, into: 4)
  expect resolved(edit index) == [4, 4, 4, 4]
  index.undo(mistake)
  expect resolved(edit index) == [2, 2, 4, 4]
}

test "a record that was merged into an alias goes back with that alias" {
  var index = table_of([1, 2, 3])
  mistake = index.merge(1, into: 2)
  index.merge(3, into: 1)
  index.undo(mistake)
  expect resolved(edit index) == [1, 2, 1]
}

test "a record that was only merged away through a mistaken alias is live again" {
  var index = table_of([1, 2, 3])
  mistake = index.merge(1, into: 2)
  index.merge(1, into: 3)
  expect resolved(edit index) == [3, 3, 3]
  index.undo(mistake)
  expect resolved(edit index) == [3, 2, 3]
}

test "a merge that changed nothing takes effect once an earlier one is undone" {
  var index = table_of([1, 2])
  backward = index.merge(1, into: 2)
  index.merge(2, into: 1)
  index.undo(backward)
  expect resolved(edit index) == [1, 1]
}

test "an alias that was cut off doesn't follow its former record through later merges" {
  var index = table_of([1, 2, 3, 4])
  index.merge(1, into: 2)
  mistake = index.merge(2, into: 3)
  expect index.resolve(1) == 3
  index.undo(mistake)
  index.undo(index.merge(3, into: 1))
  index.merge(3, into: 4)
  expect resolved(edit index) == [2, 2, 4, 4]
}

test "a merge is undone only once, even if it's been made again" {
  var index = table_of([1, 2])
  first = index.merge(1, into: 2)
  index.undo(first)
  index.merge(1, into: 2)
  expect index.undo(first) fails :already_undone(1)
  expect index.undo(each(0, 3)) fails :unknown_merge(_)
  expect resolved(edit index) == [2, 2]
}

test "any of a work's identifiers lists all of its aliases" {
  var index = table_of([1, 2, 3, 4, 5])
  index.merge(4, into: 1)
  index.merge(1, into: 2)
  index.merge(3, into: 4)
  expect index.aliases(each(1, 2, 3, 4)) == [1, 3, 4]
  expect index.aliases(5) == [] and index.aliases(6) is none
}

test "a work's merges are listed as the curator named them" {
  var index = table_of([1, 2, 3, 4])
  index.merge(1, into: 2)
  index.undo(index.merge(4, into: 2))
  index.merge(3, into: 1)
  expect index.merges(2)
    == [Merge { id: 1, duplicate: 1, into: 2 }, Merge { id: 3, duplicate: 3, into: 1 }]
  expect index.merges(4) == [] and index.merges(5) is none
}

test "distinct records can't be merged, in either direction or through other records" {
  var index = table_of([1, 2, 3, 4])
  index.declare_distinct(1, 2)
  index.merge(1, into: 3)
  index.merge(4, into: 2)
  (first, second) = (Id(each(1, 3)), Id(each(2, 4)))
  expect index.merge(first, into: second) fails :declared_distinct(1, 2)
  expect index.merge(second, into: first) fails :declared_distinct(2, 1)
  expect resolved(edit index) == [3, 2, 3, 2]
}

test "a declaration leaves with its identifier when a merge is undone" {
  var index = table_of([1, 2, 3])
  mistake = index.merge(1, into: 2)
  index.declare_distinct(1, 3)
  index.undo(mistake)
  index.merge(2, into: 3)
  expect index.merge(1, into: 2) fails :declared_distinct(1, 3)
}

test "a refused merge doesn't come back when what stopped it is undone" {
  var index = table_of([1, 2, 3])
  index.declare_distinct(1, 3)
  mistake = index.merge(1, into: 2)
  expect index.merge(2, into: 3) fails :declared_distinct(1, 3)
  index.undo(mistake)
  expect resolved(edit index) == [1, 2, 3]
}

test "a repeated refusal follows the declarations and undos in between" {
  var index =
    table_of([1, 2, 3, 4], with_limits(0, each(Limits {}, Limits { few_declarations: 0 })))
  index.merge(1, into: 2)
  index.merge(3, into: 4)
  index.declare_distinct(2, 4)
  expect index.merge(2, into: 4) fails :declared_distinct(2, 4)
  index.declare_distinct(1, 3)
  expect index.merge(2, into: 4) fails :declared_distinct(1, 3)
  index.undo(1)
  expect index.merge(2, into: 4) fails :declared_distinct(2, 4)
  expect index.merge(1, into: 4) fails :declared_distinct(1, 3)
  index.undo(2)
  expect index.merge(1, into: 4) == 3
}

test "one record can't be declared distinct from itself, or from an unknown one" {
  var index = table_of([1, 2])
  index.merge(1, into: 2)
  expect index.declare_distinct(1, each(1, 2)) fails :same_record(2)
  expect index.declare_distinct(1, 3) fails :unknown_id(3)
}

test "a batch of any size has an answer for each reference" {
  var index = table_of([1, 2])
  index.merge(1, into: 2)
  size = each(0, 1, 63, 64, 65, 128, 129, 1023, 1024, 1025, 2049)
  answers = index.resolve_all(List.filled_by(size, i => Id(i % 3)))
  expect answers.size == size
  for i, answer in answers {
    expect answer == if i % 3 == 0 { none } else { some(Id(2)) }
  }
}

test "batches on either side of the size that's resolved singly get the same answers" {
  var index = table_of([1, 2])
  index.merge(1, into: 2)
  count = each(11, 12)
  var expected = List<Id?>.filled(count, none)
  for id in 1..=2 { expected[id] = 2 }
  expect index.resolve_all(ids_from(0, Id(count))) == expected
}

test "a batch of undos is done whole or not at all" {
  var index = table_of([1, 2, 3])
  first = index.merge(1, into: 2)
  second = index.merge(2, into: 3)
  expect index.undo_all([first, 9]) fails :unknown_merge(9)
  expect resolved(edit index) == [3, 3, 3]
  index.undo_all([second, first, second])
  expect resolved(edit index) == [1, 2, 3]
}

test "a batch of undos is refused for the first of its merges that's at fault" {
  var index = table_of([1, 2, 3])
  expect index.merge(1, into: 2) == 1 and index.merge(2, into: 3) == 2
  index.undo(1)
  expect index.undo_all([2, 1, 9]) fails :already_undone(1)
  expect index.undo_all([2, 9, 1]) fails :unknown_merge(9)
  index.undo_all([])
  expect index.resolve(2) == 3
}

test "a batch of undos may be longer than the merges that it loads ahead" {
  var index = table_of(ids_from(1, 100)), mistakes = List<MergeId>()
  for id in u64(1)..100 {
    merge = index.merge(id, into: id + 1)
    if id % 2 == 0 { mistakes.push(merge) }
  }

  index.undo_all(mistakes)
  for id in u64(1)..=100 { expect index.resolve(id) == id + id % 2 }
}

test "a table that's full refuses a new identifier, and still serves the ones that it has" {
  var index = table_of([1, 2], with_limits(0, Limits { identifiers: 2 }))
  refused: Id = each(3, Id(Int.max_value()))
  expect index.add(refused) fails :full
  expect not index.has(refused) and not index.add(2)
  index.merge(1, into: 2)
  expect resolved(edit index) == [2, 2]
}

test "a table that's out of merge numbers refuses a merge, even after an undo" {
  var index = table_of([1, 2, 3, 4], with_limits(0, Limits { merges: 2 }))
  index.declare_distinct(2, 4)
  index.merge(1, into: 2)
  last = index.merge(2, into: 3)
  expect index.merge(3, into: each(1, 4)) fails :full
  expect index.merge(3, into: 5) fails :unknown_id(5)
  expect resolved(edit index) == [3, 3, 3, 4]
  index.undo(last)
  expect index.merge(2, into: 3) fails :full
  expect index.undo(3) fails :unknown_merge(3)
  expect resolved(edit index) == [2, 2, 3, 4]
}

fn message(refusal: Refusal) -> Text { "{refusal}" }

test message {
  :unknown_id(7)           => "identifier 7 isn't known"
  :declared_distinct(7, 5) => "7 and 5 were declared distinct"
  :same_record(7)          => "both identifiers lead to record 7"
  :unknown_merge(7)        => "merge 7 isn't known"
  :already_undone(7)       => "merge 7 has already been undone"
  :full                    => "the redirect table is full"
  :never_saved             => "the redirect table has never been saved or opened"
}
