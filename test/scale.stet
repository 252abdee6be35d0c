// Runs the most awkward shapes at a million identifiers. Each takes about a second, and would take
// hours if a call had become quadratic.
import redirects { Id, MergeId, Table }

const size: Id = 1_000_000

fn check(holds: Bool, what: Literal) {
  if not holds { panic(what) }
}

fn records(count: Id) -> Table {
  var index = Table()
  for id in 0..count { index.add(id) }
  index
}

fn check_answers(edit index: Table, expected: fn(Id) -> Id) {
  ids = List.filled_by(Int(size), n => Id(n))
  for n, answer in index.resolve_all(ids) { check(answer == expected(ids[n]), "a wrong answer") }
}

// The oldest identifier is cited after every merge, so its shortcut is always one step behind.
fn long_chain() {
  var index = records(size), merges = List<MergeId>()
  for id in 1..size {
    merges.push(index.merge(id - 1, into: id))
    check(index.resolve(0) == id, "the chain's start was left behind")
  }

  check_answers(edit index, _ => size - 1)
  check(index.aliases(0) == List.filled_by(Int(size) - 1, n => Id(n)), "wrong aliases")
  middle = size / 2
  index.undo(merges[Int(middle)])
  check_answers(edit index, id => if id <= middle { middle } else { size - 1 })
}

// A matching job takes every record for the same work, and half of its merges are mistakes.
fn bad_batch() {
  var index = records(size), mistakes = List<MergeId>(), others = List<MergeId>()
  for id in 1..size {
    merge = index.merge(id, into: 0)
    if id % 2 == 1 { mistakes.push(merge) } else { others.push(merge) }
  }

  index.undo_all(mistakes)
  check_answers(edit index, id => if id % 2 == 1 { id } else { 0 })
  for merge in reverse others { index.undo(merge) }
  check_answers(edit index, id => id)
}

// Every record of a chain is distinct from one outsider, so the declarations pile up as it grows.
fn many_declarations() {
  var index = records(size + 1)
  for id in 0..size { index.declare_distinct(id, size) }
  for id in 1..size { index.merge(id - 1, into: id) }
  _ = index.merge(size - 1, into: size) catch refusal {
    check(refusal == :declared_distinct(0, size), "the wrong refusal")
    return
  }

  panic("distinct records were merged")
}

fn main() {
  long_chain()
  bad_batch()
  many_declarations()
}
