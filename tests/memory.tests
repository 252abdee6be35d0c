// Holds the table to the memory that its identifiers and merges need.
import tasks
import /redirects { Id, MergeId, Table }

test "a long chain that's cut into short works fits in the memory that they need" {
  tasks.isolated(limits: tasks.Limits { memory: 4 << 20 }, () => {
    var index = Table(), merges = List<MergeId>()
    for id in Id(0)..10_000 { index.add(id) }
    for id in Id(1)..10_000 { merges.push(index.merge(id - 1, into: id)) }
    for at in 19..merges.size by 20 { index.undo(merges[at]) }
    for id in Id(0)..10_000 { expect index.peek(id) == id / 20 * 20 + 19 }
  })
}
