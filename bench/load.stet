// Times a citation index that's loaded with ten million identifiers and then served for 100 days,
// or as many as the argument says. Only the table's calls are timed. Two builds that give the same
// answers print the same checksum.
import redirects { Id, MergeId, Table }
import ./workload { Step, Workload }

type Phase = loading | resolve_all | resolve | peek | curating | listing | undo | undo_all

type Run {
  index: Table = Table(),
  in_force: List<MergeId> = [],
  checksum: u64 = 0,
  spent: [Duration; 8] = [0s; 8],
}

fn main() {
  days = if Env.args() is [argument] {
    argument.to_int() else panic("expected a number of days")
  } else {
    100
  }

  var workload = Workload(), run = Run {}
  while workload.loading_steps() is some(steps) { run.perform(:loading, steps) }
  for day in 1..=days {
    // The curators work between the references, so a day goes by in ten rounds.
    references = workload.references(1_000_000)
    for round in references.chunks(100_000) { run.serve_round(round, edit workload) }
    if day % 10 == 0 { run.take_back(5000) }
  }

  var total = 0s
  for phase in Phase.all {
    total += run.spent[Int(phase)]
    print_time(phase.name, run.spent[Int(phase)])
  }

  print_time("total", total)
  Console.print("checksum {run.checksum.hex(16)}")
}

fn print_time(name: Str, spent: Duration) {
  Console.print("{name.pad_end(12)}{"{spent.ms()}".pad_start(6)} ms")
}

// The work returns a sum of its answers.
fn Run.time<E>(edit self, phase: Phase, work: fn(edit Table) -> u64 fails E) fails E {
  start = Clock.monotonic()
  sum = work(edit @index)
  @spent[Int(phase)] += Clock.monotonic() - start
  @checksum = @checksum.rotate_left(1) +% sum
}

fn Run.perform(edit self, phase: Phase, steps: [Step]) {
  var made = List<MergeId>()
  @time(phase, (edit index) => {
    var refused: u64 = 0
    for step in steps {
      {
        match step {
          :add(id) => index.add(id)
          :merge(duplicate, into) => made.push(index.merge(duplicate, into))
          :declare_distinct(a, b) => index.declare_distinct(a, b)
        }
      } catch _ {
        refused += 1
      }
    }

    refused
  })

  @in_force.extend(made)
}

fn Run.serve_round(edit self, references: [Id], edit workload: Workload) {
  batched = references[..50_000]
  @time(:resolve_all, (edit index) => {
    var sum: u64 = 0
    for batch in batched.chunks(2500) {
      for answer in index.resolve_all(batch) { sum = sum +% (answer else 1) }
    }

    sum
  })

  single = references[50_000..95_000]
  @time(:resolve, (edit index) => sum_of(single, id => index.resolve(id) else 1))
  read_only = references[95_000..]
  @time(:peek, (edit index) => sum_of(read_only, id => index.peek(id) else 1))

  @perform(:curating, workload.curating_steps())
  listed = workload.merged_works(200)
  @time(:listing, (edit index) => sum_of(listed, id => describe(index, id)))
  mistakes = List.filled_by(20, _ => @in_force.swap_remove(workload.rng.below(@in_force.size)))
  @time(:undo, (edit index) => {
    for mistake in mistakes { index.undo(mistake) }
    0
  })
}

fn Run.take_back(edit self, count: Size) {
  batch = @in_force.split_off(@in_force.size - count)
  @time(:undo_all, (edit index) => {
    index.undo_all(batch)
    0
  })
}

fn describe(index: Table, id: Id) -> u64 {
  var sum: u64 = 0
  for alias in index.aliases(id) else panic("it was added") { sum = sum *% 31 +% alias }
  for merge in index.merges(id) else panic("it was added") {
    sum = sum *% 31 +% u64(u32(merge.id)) +% (merge.duplicate -% merge.into)
  }

  sum
}

fn sum_of(ids: [Id], answer: fn(Id) -> u64) -> u64 {
  var sum: u64 = 0
  for id in ids { sum = sum +% answer(id) }
  sum
}
