test "an empty table knows no identifier" { expect not Table().has(each(0, 1, u64.max_value())) }

test "an identifier is added once, even the smallest or the largest" {
  id: Id = each(0, u64.max_value())
  var index = Table()
  expect index.add(id)
  expect not index.add(id)
  expect index.has(id) and index.size() == 1
}

test "it knows exactly the identifiers that were added" (capacity: u8, ids: List<Id>, other: Id) {
  var index = Table(capacity), known = Set<Id>()
  for id in ids {
    expect index.add(id) == not known.has(id)
    known.add(id)
  }

  expect index.size() == known.size and ids.all(id => index.has(id))
  expect index.has(other) == known.has(other)
}
