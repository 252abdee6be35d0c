// Holds the table to the memory that its identifiers and merges need.
import sim
import tasks
import /redirects { Id, MergeId, Table }
import /src/works { Limits }

test "a long chain that's cut into short works fits in the memory that they need" {
  tasks.isolated(limits: tasks.Limits { memory: 4 << 20 }, () => {
    var index = Table(), merges = List<MergeId>()
    for id in Id(0)..10_000 { index.add(id) }
    for id in Id(1)..10_000 { merges.push(index.merge(id - 1, into: id)) }
    for at in 19..merges.size by 20 { index.undo(merges[at]) }
    for id in Id(0)..10_000 { expect index.peek(id) == id / 20 * 20 + 19 }
  })
}

test "opening takes memory in proportion to the bytes, even for what costs the most" {
  // These identifiers each need a stamp, and each has its own set of declarations.
  var index = Table()
  for n in 0..2000 { index.add(Id(Int.max_value() - n)) }
  for n in 0..2000 by 2 {
    index.declare_distinct(Id(Int.max_value() - n), Id(Int.max_value() - n - 1))
  }

  save = index.save()
  updates = List.filled_by(each(0, 2000), _ => index.update())
  size = save.size + updates.sum(update => update.size)
  expect sim.bytes_allocated(() => { _ = Table.open(save, updates) }) < 64 * size
}

// The next two hold the table to README.md's figures, with 80 bytes for each identifier.
test "a declaration takes up to 300 bytes, even between records that have no others" {
  count = 16_000
  tasks.isolated(limits: tasks.Limits { memory: 80 * 2 * count + 300 * count }, () => {
    var index = Table(u16(2 * count))
    for id in 0..Id(2 * count) { index.add(id) }
    for id in 0..Id(count) { index.declare_distinct(2 * id, 2 * id + 1) }
    expect index.merge(0, into: 1) fails :declared_distinct(0, 1)
  })
}

test "an undone merge of two groups keeps up to 125 bytes" {
  count = 16_000
  tasks.isolated(limits: tasks.Limits { memory: 80 * 40 + 125 * count }, () => {
    // With this limit, a group of 20 is treated as one of 5,000 is.
    var index = redirects.with_limits(0, Limits { restamped_at_once: 0 })
    for id in Id(0)..40 { index.add(id) }
    for id in Id(2)..40 { index.merge(id, into: id % 2) }
    for _ in 0..count { index.undo(index.merge(0, into: 1)) }
    expect index.peek(38) == 0 and index.peek(39) == 1
  })
}
