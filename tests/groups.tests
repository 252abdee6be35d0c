// Merges groups of duplicates, as a caller would.
import /redirects { Id, Merge, Table }
import /src/works { Limits }
import /test/helpers { ids_from, table_of }
import ./helpers/tables { peeked }

test "a group is merged in its order, and each of its merges can be undone alone" {
  var index = table_of([1, 2, 3, 4])
  expect index.merge_all([3, 1, 2], into: 4) == [1, 2, 3]
  expect index.aliases(4) == [1, 2, 3]
  expect index.merges(4) == [
    Merge { id: 1, duplicate: 3, into: 4 },
    Merge { id: 2, duplicate: 1, into: 4 },
    Merge { id: 3, duplicate: 2, into: 4 },
  ]
  index.undo(2)
  expect peeked(index) == [1, 4, 4, 4]
}

test "a group may name aliases, and a batch undo takes it back" {
  var index = table_of([1, 2, 3, 4, 5])
  index.merge(1, into: 2)
  index.merge(4, into: 5)
  numbers = index.merge_all([1, 3], into: 4)
  expect numbers == [3, 4] and peeked(index) == [5, 5, 5, 5, 5]
  index.undo_all(numbers)
  expect peeked(index) == [2, 2, 3, 5, 5]
}

test "repeats and the identifier to keep are skipped, and use no numbers" {
  var index = table_of([1, 2, 3])
  expect index.merge_all([2, 1, 2, 3, 1], into: 3) == [1, 2]
  expect index.merges(3)
    == [Merge { id: 1, duplicate: 2, into: 3 }, Merge { id: 2, duplicate: 1, into: 3 }]
  expect index.merge_all([], into: 3) == []
  expect index.merge_all([3], into: 3) == []
  expect index.merge(1, into: 2) == 3
}

test "a duplicate that already leads to the same record still gets its merge" {
  var index = table_of([1, 2, 3])
  index.merge(1, into: 2)
  expect index.merge_all([2, 3], into: 1) == [2, 3]
  expect index.merges(2) == [
    Merge { id: 1, duplicate: 1, into: 2 },
    Merge { id: 2, duplicate: 2, into: 1 },
    Merge { id: 3, duplicate: 3, into: 1 },
  ]
  expect peeked(index) == [2, 2, 2]
  index.undo(1)
  expect peeked(index) == [1, 1, 1]
}

test "a group is refused for its first unknown duplicate, or else the identifier to keep" {
  var index = table_of([1, 2, 3])
  expect index.merge_all([1, 9, 2, 8], into: 3) fails :unknown_id(9)
  expect index.merge_all([9], into: 7) fails :unknown_id(9)
  expect index.merge_all([], into: 7) fails :unknown_id(7)
  expect index.merge_all([1, 7], into: 7) fails :unknown_id(7)
  expect index.merge_all([7, 9], into: 7) fails :unknown_id(9)
  expect peeked(index) == [1, 2, 3]
}

test "a group's update is the same bytes as that of its single merges" {
  var first = table_of([1, 2, 3, 4]), second = table_of([1, 2, 3, 4])
  save = first.save()
  _ = second.save()
  first.merge_all([3, 1, 2], into: 4)
  for duplicate in [Id(3), 1, 2] { second.merge(duplicate, into: 4) }
  update = first.update()
  expect second.update() == update
  var opened = Table.open(save, [update])
  opened.undo(1)
  expect peeked(opened) == [4, 4, 3, 4]
}

test "a group that would join distinct records is refused whole, and leaves no trace" {
  var index = table_of([1, 2, 3, 4, 5, 6])
  index.merge(5, into: 3)
  (a, b) = each((Id(3), Id(4)), (3, 1), (5, 4), (5, 2))
  index.declare_distinct(a, b)
  save = index.save()
  empty = index.update()
  expect index.merge_all([1, 2, 3, 6], into: 4) fails :declared_distinct(a, b)
  expect peeked(index) == [1, 2, 3, 4, 3, 6]
  expect index.update() == empty and index.save() == save
  expect index.merge_all([1, 2, 6], into: 4) == [2, 3, 4]
}

test "a group's refusal names the lowest pair that stops its first refused merge" {
  var index = table_of([1, 2, 3, 4, 5, 6])
  index.declare_distinct(1, 6)
  for other in [Id(6), 3, 4] { index.declare_distinct(5, other) }
  expect index.merge_all([4, 3, 5, 1], into: 6) fails :declared_distinct(5, 3)
  expect index.merge_all([4, 1, 3, 5], into: 6) fails :declared_distinct(1, 6)
  expect index.merge_all([1, 9], into: 6) fails :unknown_id(9)
}

// With 127 outsiders, 2 and 3 are one declaration short of having their conflict remembered.
test "refusals are the same, whether or not the works have enough declarations to remember them" {
  outsiders = ids_from(1001, each(127, 128, 200))
  var index = table_of(ids_from(1, 3) + outsiders)
  for id in Id(1)..=3 {
    for outsider in outsiders { index.declare_distinct(id, outsider) }
  }

  index.declare_distinct(2, 3)
  for _ in 0..2 {
    expect index.merge_all([2, 3], into: 1) fails :declared_distinct(3, 2)
  }

  expect index.merge_all([3, 2], into: 1) fails :declared_distinct(2, 3)
  expect index.merge(2, into: 1) == 1
  expect index.merge(3, into: 1) fails :declared_distinct(3, 2)
  index.undo(1)
  expect index.merge(3, into: 1) == 2
}

test "declarations with outsiders don't stop a group, and go on holding" {
  var index = table_of([1, 2, 3, 4])
  for id in Id(1)..=3 { index.declare_distinct(id, 4) }
  index.merge_all([1, 2], into: 3)
  expect index.merge_all([4], into: 3) fails :declared_distinct(4, 1)
  expect peeked(index) == [3, 3, 3, 4]
}

test "a group is refused whole unless there's a number for each of its merges" {
  var index = table_of([1, 2, 3, 4], redirects.with_limits(0, Limits { merges: 2 }))
  index.declare_distinct(3, 4)
  expect index.merge_all([1, 2, 3], into: 4) fails :full
  expect index.merge_all([1, 2, 9], into: 4) fails :unknown_id(9)
  expect peeked(index) == [1, 2, 3, 4]
  expect index.merge_all([1, 4, 2, 1], into: 4) == [1, 2]
  expect index.merge_all([4], into: 4) == []
}
