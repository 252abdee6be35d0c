// Times the table on ten million identifiers, or as many as the argument says.
import random
import redirects { Id, MergeId, Table }

const reference_count = 10_000_000

// The work returns a count of what it found, which is printed so that it can't be optimized away.
fn time<E>(name: Str, calls: Int, work: fn() -> Int fails E) fails E {
  start = Clock.monotonic()
  count = work()
  nanoseconds = (Clock.monotonic() - start).micros() * 1000 / calls
  Console.print("{name.pad_end(34)}{"{nanoseconds}".pad_start(6)} ns each  ({count.with_commas()})")
}

fn main() -> u8 {
  requested = if Env.args() is [argument] { argument.to_int() } else { 10_000_000 }
  if requested is some(size) and 1000 <= size <= 1_000_000_000 {
    run(size)
    return 0
  }

  Log.line("the number of identifiers must be from a thousand to a billion")
  2
}

fn run(size: Int) {
  var rng = random.new(1), index = Table(), merges = List<MergeId>()
  ids = List.filled_by(size, _ => rng.next())
  references = List.filled_by(reference_count, _ => ids[rng.below(size)])
  time("add, with growth", size, () => {
    for id in ids { index.add(id) }
    index.size()
  })

  // Each run of eight identifiers may be one work, and some are distinct from the next run.
  time("declare_distinct", size / 100, () => {
    for n in 0..size / 100 { index.declare_distinct(ids[n * 100], ids[n * 100 + 8]) }
    size / 100
  })

  pairs = List.filled_by(size / 2, _ => {
    first = rng.below(size / 8) * 8
    (ids[first + rng.below(8)], ids[first + rng.below(8)])
  })

  time("merge", pairs.size, () => {
    for (duplicate, into) in pairs { merges.push(index.merge(duplicate, into)) }
    merges.size
  })

  time_lookups(edit index, references)
  mistakes = rng.sample(merges, merges.size / 100)
  time("undo", mistakes.size, () => {
    for mistake in mistakes { index.undo(mistake) }
    mistakes.size
  })

  time(
    "resolve_all, after the undos",
    references.size,
    () => resolve_in_batches(edit index, references),
  )
  sample = references[..100_000]
  time(
    "aliases",
    sample.size,
    () => sample.sum(id => index.aliases(id)?.size else panic("it was added")),
  )

  // For comparison, a Map of finished answers, which could neither merge nor undo.
  finished = Map.of(ids, id => (id, index.peek(id) else panic("it was added")))
  time(
    "a Map of finished answers",
    references.size,
    () => references.count(id => finished.get(id) != id),
  )
}

fn time_lookups(edit index: Table, references: [Id]) {
  time(
    "resolve_all, the first time",
    references.size,
    () => resolve_in_batches(edit index, references),
  )
  time("resolve_all, again", references.size, () => resolve_in_batches(edit index, references))
  time("resolve", references.size, () => references.count(id => index.resolve(id) != id))
  time("peek", references.size, () => references.count(id => index.peek(id) != id))
}

// Returns how many references were redirected.
fn resolve_in_batches(edit index: Table, references: [Id]) -> Int {
  var redirected = 0
  for batch in references.chunks(4096) {
    for i, answer in index.resolve_all(batch) { redirected += Int(answer != batch[i]) }
  }

  redirected
}
