// Saves tables, updates them and opens them again, as a caller would.
import sim
import /redirects { Id, Merge, Table }
import /src/changes { Changes }
import /src/encoding
import /test/helpers { ids_from, table_of }
import ./helpers/pieces { end_of, sample }
import ./helpers/tables { peeked }

test "tables that hold the same have the same save, however they came to" {
  var first = table_of([1, 2, 3, 4])
  first.merge(1, into: 2)
  first.merge(2, into: 3)
  first.declare_distinct(3, 4)
  _ = first.resolve(1)

  var second = table_of([4, 3, 2, 1], Table(1000))
  for _ in 0..2 { second.declare_distinct(4, 3) }
  second.merge(1, into: 2)
  second.merge(2, into: 3)
  save = first.save()
  var opened = Table.open(save)
  expect second.save() == save and opened.save() == save
}

test "an empty table's save opens" {
  var index = Table()
  expect Table.open(index.save()).size() == 0
}

test "a save is within its size limit, even if every merge is undone" {
  var index = Table()
  expect index.save().size <= 100
  for id in Id(0)..300 { index.add(id) }
  for id in Id(1)..300 {
    index.undo(index.merge(id, into: 0))
    index.declare_distinct(id, 0)
  }

  expect index.save().size <= 8 * 300 + 20 * (299 + 299) + 100
}

test "a merge can still be undone in an opened table, which leaves the original alone" {
  var index = table_of([101, 202, 303])
  index.merge(101, into: 202)
  index.merge(303, into: 101)
  var opened = Table.open(index.save())
  expect opened.resolve(303) == 202 and opened.aliases(202) == [101, 303]
  opened.undo(1)
  expect opened.resolve_all([303, 101, 202]) == [101, 101, 202]
  expect index.resolve(303) == 202
}

test "undone merges stay undone, numbering carries on, and declarations still hold" {
  var index = table_of([1, 2, 3])
  index.undo(index.merge(1, into: 2))
  index.declare_distinct(1, 2)
  index.undo(index.merge(3, into: 2))
  var opened = Table.open(index.save())
  expect opened.undo(each(1, 2)) fails :already_undone(_)
  expect opened.undo(3) fails :unknown_merge(3)
  expect opened.merge(3, into: 1) == 3
  expect opened.merge(3, into: 2) fails :declared_distinct(1, 2)
}

test "a merge's number is given again if no piece that's opened holds the merge" {
  var index = table_of([1, 2, 3, 4])
  save = index.save()
  expect index.merge(1, into: 2) == 1
  var without = Table.open(save), whole = Table.open(save, [index.update()])
  expect without.merge(3, into: 4) == 1 and whole.merge(3, into: 4) == 2
}

test "the extreme identifiers are kept, and so is a merge that joined nothing new" {
  var index = table_of([0, 5, 18446744073709551615])
  index.merge(0, into: 5)
  index.merge(5, into: 0)
  var opened = Table.open(index.save())
  expect opened.size() == 3 and opened.resolve(u64.max_value()) == u64.max_value()
  expect opened.resolve_all([0, 5]) == [5, 5]
  expect opened.merges(5)
    == [Merge { id: 1, duplicate: 0, into: 5 }, Merge { id: 2, duplicate: 5, into: 0 }]
  opened.undo(1)
  expect opened.resolve_all([0, 5]) == [0, 0]
}

test "a table that was never saved or opened refuses to give an update" {
  var index = table_of([1, 2])
  expect index.update() fails :never_saved
  expect index.update() fails :never_saved
}

test "a table that was never saved spends no memory on updates" {
  var index = Table(1000)
  spent = sim.bytes_allocated(() => {
    for id in Id(0)..1000 { index.add(id) }
  })

  expect spent == 0
}

test "an update lists each change once, and nothing from before the latest save" {
  var index = table_of([1, 2, 3])
  _ = index.save()
  index.merge(1, into: 2)
  index.declare_distinct(1, 3)
  save = index.save()
  for id in [Id(5), 4, 5, 1] { index.add(id) }
  index.merge(4, into: 1)
  index.undo_all([2, 1, 2])
  for (a, b) in [(Id(5), Id(4)), (4, 5), (3, 1)] { index.declare_distinct(a, b) }
  expect encoding.decode(:update, end_of(save), index.update())
    == Changes { added: [4, 5], merges: [(4, 1)], undone: [1, 2], declared: [(4, 5)] }
}

test "lookups, refused calls and repeats add nothing to an update" {
  var index = table_of([1, 2, 3])
  index.merge(1, into: 2)
  index.declare_distinct(2, 3)
  _ = index.save()
  empty = index.update()
  _ = index.resolve_all([1, 2, 9])
  index.add(1)
  index.declare_distinct(3, 2)
  expect index.merge(1, into: 3) fails :declared_distinct(2, 3)
  expect index.undo_all([1, 2]) fails :unknown_merge(2)
  expect index.declare_distinct(1, 2) fails :same_record(2)
  expect index.update() == empty
}

test "an update costs the same, however large the table is" {
  costs = [10, 10_000].map(size => {
    var index = table_of(ids_from(0, Id(size)))
    for id in 2..Id(size) { index.merge(id, into: 1) }
    _ = index.save()
    index.undo(index.merge(0, into: 1))
    sim.bytes_allocated(() => { _ = index.update() })
  })

  expect costs[0] == costs[1]
}

test "a table opens as it was at the last update that it's given" {
  (s, a, b) = sample()
  expect peeked(Table.open(s)) == [2, 2, 3] and Table.open(s).peek(4) is none
  expect peeked(Table.open(s, [a])) == [2, 2, 2, 4]
  expect peeked(Table.open(s, [a, b])) == [1, 2, 1, 2]
}

test "an opened table's updates continue the sequence" {
  (s, a, b) = sample()
  var opened = Table.open(s, [a, b])
  opened.undo(2)
  c = opened.update()
  _ = opened.resolve(4)
  opened.add(4)
  expect opened.merge(4, into: 1) fails :declared_distinct(2, 1)
  d = opened.update()
  expect encoding.decode(:update, end_of(opened.save()), d) == Changes {}

  var last = Table.open(s, [a, b, c, d])
  expect peeked(last) == [1, 2, 3, 2]
  expect last.merge(3, into: 1) == 4
}
