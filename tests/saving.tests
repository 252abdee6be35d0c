// Saves tables, updates them and opens them again, as a caller would.
import /redirects { Id, Table }

fn table_of(ids: [Id], capacity: u16 = 0) -> Table {
  var index = Table(capacity)
  for id in ids { index.add(id) }
  index
}

test "tables that hold the same have the same save, however they came to" {
  var first = table_of([1, 2, 3, 4])
  first.merge(1, into: 2)
  first.merge(2, into: 3)
  first.declare_distinct(3, 4)
  _ = first.resolve(1)

  var second = table_of([4, 3, 2, 1], capacity: 1000)
  for _ in 0..2 { second.declare_distinct(4, 3) }
  second.merge(1, into: 2)
  second.merge(2, into: 3)
  expect first.save() == second.save()
}

test "a save is within its size limit, even if every merge is undone" {
  var index = Table()
  expect index.save().size <= 100
  for id in Id(0)..300 { index.add(id) }
  for id in Id(1)..300 {
    index.undo(index.merge(id, into: 0))
    index.declare_distinct(id, 0)
  }

  expect index.save().size <= 8 * 300 + 20 * (299 + 299) + 100
}
