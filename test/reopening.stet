// Saves and opens tables at the sizes that have to be fast, and prints how long that takes.
import random
import redirects { Id, MergeId, Table }
import ./helpers { check, ids_from, table_of }

fn time<T, E>(name: Str, work: fn() -> T fails E) -> (T, Duration) fails E {
  start = Clock.monotonic()
  value = work()
  spent = Clock.monotonic() - start
  Console.print("{name.pad_end(40)}{"{spent.ms()}".pad_start(6)} ms")
  (value, spent)
}

// Half of a work's merges are undone singly, oldest first, with an update after each.
fn single_undos(is_declaring: Bool) {
  var index = table_of(ids_from(0, 10_001)), updates = List<List<u8>>()
  for id in Id(1)..=10_000 { index.merge(id, into: 0) }
  save = index.save()
  (_, undoing) = time("5,000 single undos", () => {
    for id in Id(1)..=5000 {
      index.undo(MergeId(u32(id)))
      if is_declaring { index.declare_distinct(id, 0) }
      updates.push(index.update())
    }

    updates.size
  })

  var (opened, opening) = time("opening their updates", () => Table.open(save, updates))
  check(opening < undoing / 5, "opening repeated the undos' work")
  check(opened.peek(5000) == 5000 and opened.peek(5001) == 0, "a wrong answer")
  check(opened.aliases(0)?.size == 5000, "wrong aliases")
  check(opened.save() == index.save(), "a different save")
}

// The limits leave room for a busy machine. Each call takes about a second.
fn large_table() {
  var rng = random.new(1), index = Table(), merges = List<MergeId>()
  ids = List.filled_by(10_000_000, _ => rng.next())
  for id in ids { index.add(id) }
  for n in 0..100_000 { index.declare_distinct(ids[n * 100], ids[n * 100 + 8]) }
  for _ in 0..3_000_000 {
    first = rng.below(ids.size / 8) * 8
    merges.push(index.merge(ids[first + rng.below(8)], into: ids[first + rng.below(8)]))
  }

  index.undo_all(rng.sample(merges, 100_000))
  (save, saving) = time("saving 10 million, with 3 million merges", () => index.save())
  check(save.size <= 8 * ids.size + 20 * (3_000_000 + 100_000) + 100, "too large a save")
  var updates = List<List<u8>>()
  (_, updating) = time("100,000 merges, each with an update", () => {
    for n in 0..100_000 {
      index.add(Id(n))
      index.merge(Id(n), into: ids[n])
      updates.push(index.update())
    }

    updates.size
  })

  var (opened, opening) = time("opening them all", () => Table.open(save, updates))
  check(saving < 15s and updating < 5s and opening < 15s, "too slow")
  check(opened.resolve_all(ids) == index.resolve_all(ids), "a wrong answer")
  check(opened.save() == index.save(), "a different save")
}

fn main() {
  single_undos(is_declaring: false)
  single_undos(is_declaring: true)
  large_table()
}
