// Holds the table to the memory that its identifiers and merges need.
import sim
import tasks
import /redirects { Id, MergeId, Table }

test "a long chain that's cut into short works fits in the memory that they need" {
  tasks.isolated(limits: tasks.Limits { memory: 4 << 20 }, () => {
    var index = Table(), merges = List<MergeId>()
    for id in Id(0)..10_000 { index.add(id) }
    for id in Id(1)..10_000 { merges.push(index.merge(id - 1, into: id)) }
    for at in 19..merges.size by 20 { index.undo(merges[at]) }
    for id in Id(0)..10_000 { expect index.peek(id) == id / 20 * 20 + 19 }
  })
}

test "opening takes memory in proportion to the bytes, even for what costs the most" {
  // These identifiers each need a stamp, and each has its own set of declarations.
  var index = Table()
  for n in 0..2000 { index.add(Id(Int.max_value() - n)) }
  for n in 0..2000 by 2 {
    index.declare_distinct(Id(Int.max_value() - n), Id(Int.max_value() - n - 1))
  }

  save = index.save()
  updates = List.filled_by(each(0, 2000), _ => index.update())
  size = save.size + updates.sum(update => update.size)
  expect sim.bytes_allocated(() => { _ = Table.open(save, updates) }) < 64 * size
}
