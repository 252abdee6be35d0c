// Proposes merges that were already refused, between works that have many declarations. Each run
// takes a fraction of a second, and would take minutes if every refusal visited them all.
import random
import redirects { Id, Refusal, Table }
import ./helpers { check, ids_from, table_of }

fn refusal(edit index: Table, duplicate: Id, into: Id) -> Refusal? {
  _ = index.merge(duplicate, into) catch e { return e }
  none
}

// A matching run proposes each pair that was rejected, in both directions.
fn rejected_pairs() {
  size: Id = 100_000
  var index = table_of(ids_from(1, 2 * size))
  for first in [1, size + 1] { index.merge_all(ids_from(first, size), into: first) }
  for id in 1..=size { index.declare_distinct(id, size + id) }

  start = Clock.monotonic()
  for id in 1..=size {
    check(refusal(edit index, id, size + id) == :declared_distinct(1, size + 1), "a wrong refusal")
    check(refusal(edit index, size + id, id) == :declared_distinct(size + 1, 1), "a wrong refusal")
    check(Clock.monotonic() - start < 2s, "too slow")
  }

  Console.print("200,000 refusals of two works: {(Clock.monotonic() - start).ms()} ms")
}

// The large works come first, and then as many outsiders as one of them has identifiers.
const work_count: Id = 6
const work_size: Id = 20_000
const first_outsider = work_count * work_size

// These two are only distinct from each other.
const bystander = first_outsider + work_size
const rival = bystander + 1

// `lowest` has the pair that a refusal should name, by the works of its duplicate and the other.
type Run { index: Table = Table(), rng: random.Rng, lowest: Map<(Id, Id), (Id, Id)> = Map() }

fn Run.member(edit self, work: Id) -> Id { work * work_size + Id(@rng.below(Int(work_size))) }
fn Run.outsider(edit self) -> Id { @member(work_count) }

fn Run.declare_between(edit self, a: Id, b: Id) {
  (x, y) = (@member(a), @member(b))
  @index.declare_distinct(x, y)
  for (works, pair) in [((a, b), (x, y)), ((b, a), (y, x))] {
    if pair <= (@lowest.get(works) else pair) { @lowest[works] = pair }
  }
}

// Each work has many declarations with outsiders, and either one or many with each other work.
fn Run.load(edit self) {
  for id in 0..=rival { @index.add(id) }
  @index.declare_distinct(bystander, rival)
  for a in 0..work_count {
    @index.merge_all(ids_from(a * work_size, work_size), into: a * work_size)
    for _ in 0..work_size { @index.declare_distinct(@member(a), @outsider()) }
    for b in 0..a {
      for _ in 0..(if @rng.chance(0.5) { 1 } else { work_size }) { @declare_between(a, b) }
    }
  }

  _ = @index.save()
}

// Tries to join two works, by one of the calls that could.
fn Run.propose(edit self, a: Id, b: Id) {
  (duplicate, into) = (@member(a), @member(b))
  {
    match @rng.below(4) {
      0 => @index.merge(duplicate, into)
      1 => @index.merge_all([duplicate], into)
      2 => @index.merge_all([bystander, duplicate], into)
      else => @index.merge_all([into, duplicate], into: bystander)
    }
  } catch e {
    (x, y) = @lowest[(a, b)]
    check(e == :declared_distinct(x, y), "a wrong refusal")
    return
  }

  panic("distinct records were merged")
}

// Makes a call that leaves each large work with the identifiers that it had.
fn Run.interrupt(edit self, a: Id, b: Id) {
  match @rng.below(5) {
    0 => @index.add(@rng.next())
    1 => @index.undo(@index.merge(@outsider(), into: @outsider()))
    2 => @index.declare_distinct(@member(a), @outsider())
    3 => @declare_between(a, b)
    else => _ = @index.update()
  }
}

fn among_other_calls(seed: u64) {
  var run = Run { rng: random.new(seed) }
  run.load()
  start = Clock.monotonic()
  for _ in 0..100_000 {
    (a, b) = (Id(run.rng.below(Int(work_count))), Id(run.rng.below(Int(work_count))))
    if a == b { continue }
    run.propose(a, b)
    run.interrupt(a, b)
    check(Clock.monotonic() - start < 5s, "too slow")
  }

  Console.print("refusals among other calls: {(Clock.monotonic() - start).ms()} ms")
}

fn main() {
  for seed in u64(0)..3 { among_other_calls(seed) }
  rejected_pairs()
}
