// Proposes merges that were already refused, between works that have many declarations. Each run
// takes a fraction of a second, and would take minutes if every refusal visited them all.
import redirects { Id, Refusal, Table }

fn check(holds: Bool, what: Literal) {
  if not holds { panic(what) }
}

fn ids(first: Id, count: Id) -> List<Id> { List.filled_by(Int(count), n => first + Id(n)) }

fn refusal(edit index: Table, duplicate: Id, into: Id) -> Refusal? {
  _ = index.merge(duplicate, into) catch e { return e }
  none
}

// A matching run proposes each pair that was rejected, in both directions.
fn rejected_pairs() {
  size: Id = 100_000
  var index = Table()
  for id in 1..=2 * size { index.add(id) }
  for first in [1, size + 1] { index.merge_all(ids(first, size), into: first) }
  for id in 1..=size { index.declare_distinct(id, size + id) }

  start = Clock.monotonic()
  for id in 1..=size {
    check(refusal(edit index, id, size + id) == :declared_distinct(1, size + 1), "a wrong refusal")
    check(refusal(edit index, size + id, id) == :declared_distinct(size + 1, 1), "a wrong refusal")
    check(Clock.monotonic() - start < 2s, "too slow")
  }

  Console.print("200,000 refusals of two works: {(Clock.monotonic() - start).ms()} ms")
}

fn main() { rejected_pairs() }
