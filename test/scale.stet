// Runs the most awkward shapes at a million identifiers. Each takes a few seconds at most, and
// would take far longer if a call had become quadratic.
import random
import redirects { Id, MergeId, Table }
import ./helpers { check, ids_from, table_of }

const size: Id = 1_000_000

// It peeks first, while no lookup has shortened anything.
fn check_answers(edit index: Table, expected: fn(Id) -> Id) {
  ids = ids_from(0, size)
  for id in ids {
    check(index.peek(id) == expected(id), "a wrong answer for a reader")
  }

  for n, answer in index.resolve_all(ids) { check(answer == expected(ids[n]), "a wrong answer") }
}

// The oldest identifier is cited after every merge, so its shortcut is always one step behind.
fn long_chain() {
  var index = table_of(ids_from(0, size)), merges = List<MergeId>()
  for id in 1..size {
    merges.push(index.merge(id - 1, into: id))
    check(index.resolve(0) == id, "the chain's start was left behind")
  }

  check_answers(edit index, _ => size - 1)
  check(index.aliases(0) == ids_from(0, size - 1), "wrong aliases")
  middle = size / 2
  index.undo(merges[Int(middle)])
  check_answers(edit index, id => if id <= middle { middle } else { size - 1 })
  index.merge(size - 1, into: 0)
  check_answers(edit index, _ => middle)
}

// A matching job takes every record for the same work, and half of its merges are mistakes.
fn bad_batch() {
  var index = table_of(ids_from(0, size)), mistakes = List<MergeId>(), others = List<MergeId>()
  for id in 1..size {
    merge = index.merge(id, into: 0)
    if id % 2 == 1 { mistakes.push(merge) } else { others.push(merge) }
  }

  index.undo_all(mistakes)
  check_answers(edit index, id => if id % 2 == 1 { id } else { 0 })
  for merge in reverse others { index.undo(merge) }
  check_answers(edit index, id => id)
}

// Every record of a chain is distinct from one outsider, so the declarations pile up as it grows.
fn many_declarations() {
  var index = table_of(ids_from(0, size + 1))
  for id in 0..size { index.declare_distinct(id, size) }
  for id in 1..size { index.merge(id - 1, into: id) }
  _ = index.merge(size - 1, into: size) catch refusal {
    check(refusal == :declared_distinct(0, size), "the wrong refusal")
    return
  }

  panic("distinct records were merged")
}

// Two huge works are mistaken for each other again and again.
fn repeated_mistake() {
  var index = table_of(ids_from(0, size))
  for id in 2..size { index.merge(id, into: id % 2) }
  for _ in 0..500 { index.undo(index.merge(2, into: 3)) }
  check_answers(edit index, id => id % 2)
  index.merge(2, into: 3)
  check_answers(edit index, _ => 1)
}

type Made { number: MergeId, duplicate: Id, into: Id }

fn root(edit parents: [Id], start: Id) -> Id {
  var id = start
  while parents[Int(id)] != id {
    parents[Int(id)] = parents[Int(parents[Int(id)])]
    id = parents[Int(id)]
  }

  id
}

// The plain version makes the merges that are in force from the start, and knows nothing of undos.
fn plain_answers(in_force: [Made]) -> List<Id> {
  var parents = ids_from(0, size)
  for made in in_force {
    retired = root(edit parents, made.duplicate)
    survivor = root(edit parents, made.into)
    parents[Int(retired)] = survivor
  }

  List.filled_by(Int(size), n => root(edit parents, Id(n)))
}

// Merges that mostly name near neighbors make works of every size, up to tens of thousands.
fn random_history() {
  var rng = random.new(1), index = table_of(ids_from(0, size)), in_force = List<Made>()
  for _ in 0..8 {
    for _ in 0..200_000 {
      duplicate = Id(rng.below(Int(size)))
      into = duplicate ^ Id(rng.below(1 << (1 + rng.below(1 + Int(duplicate) / 70_000))))
      if into < size {
        in_force.push(Made { number: index.merge(duplicate, into), duplicate, into })
      }
    }

    batch = Set.of(rng.sample(in_force, 20_000).map(made => made.number))
    index.undo_all(batch.keys())
    in_force.retain(made => not batch.has(made.number))
    for _ in 0..100 { index.undo(in_force.remove(rng.below(in_force.size)).number) }
    expected = plain_answers(in_force)
    check_answers(edit index, id => expected[Int(id)])
  }
}

fn main() {
  long_chain()
  bad_batch()
  many_declarations()
  repeated_mistake()
  random_history()
}
