// Takes the table and the plain version through the same steps, and draws steps at random.
import random
import /redirects { Id, MergeId, Refusal, Table }
import /src/works { Limits }
import ./plain { Model, Outcome, Step }

fn perform(edit index: Table, step: Step) -> Outcome fails Refusal {
  match step {
    :add(id) => return :is_new(index.add(id))
    :resolve(id) => return :resolved(index.resolve(id))
    :merge(duplicate, into) => return :merged(index.merge(duplicate, into))
    :merge_all(duplicates, into) => return :merged_all(index.merge_all(duplicates, into))
    :undo(id) => index.undo(id)
    :declare_distinct(a, b) => index.declare_distinct(a, b)
  }

  :done
}

pub data Both { index: Table, model: Model = Model {} }

pub fn Both.step(edit self, step: Step) {
  expected = @model.perform(step) catch e { :refused(e) }
  actual = perform(edit @index, step) catch e { :refused(e) }
  expect actual == expected
  @expect_same_answers()
}

// This only reads the table, so stale shortcuts are still there for later steps to meet.
pub fn Both.expect_same_answers(self) {
  answers = @model.answers()
  expect @index.size() == answers.size
  for (a, b) in @model.declared { expect @index.peek(a) != @index.peek(b) }
  for id, live in answers {
    expect @index.peek(id) == live and @index.peek(live) == live
    aliases = answers.keys().filter(other => other != live and answers[other] == live)
    expect @index.aliases(id) == aliases.sorted()
    expect @index.merges(id) == @model.merges.filter(merge => answers[merge.duplicate] == live)
  }
}

// Proposes every merge that the plain version refuses, so that each is asked for again and again.
pub fn Both.propose_refused(edit self) {
  answers = @model.answers()
  for (a, b) in Set.of(@model.declared.map(((a, b)) => (answers[a], answers[b]))) {
    expected = @model.perform(:merge(a, b)) catch e { :refused(e) }
    expect (perform(edit @index, :merge(a, b)) catch e { :refused(e) }) == expected
  }
}

// Sparse identifiers that include 0. Every fifth is among the values that stamps take.
pub fn nth_id(n: Int) -> Id {
  if n % 5 == 3 { Id(Int.max_value() - n / 5) } else { Id(n) << 56 }
}

// With the lower limits, small histories have stamps, stamps that expire, and refusals that
// are remembered.
pub table Tuning | limits: Limits {
  shipped        | Limits {}
  restamping     | Limits { small_work: 2, few_declarations: 0 }
  mixed          | Limits { small_work: 1, restamped_at_once: 2, few_declarations: 1 }
  expiring       | Limits { small_work: 0, restamped_at_once: 0, few_declarations: 0 }
}

pub fn with_records(count: Int, tuning: Tuning) -> Both {
  var both = Both { index: redirects.with_limits(0, tuning.limits) }
  for n in 0..count { both.step(:add(nth_id(n))) }
  both
}

pub fn random_step(edit rng: random.Rng, model: Model, id_count: Int) -> Step {
  (a, b) = (nth_id(rng.below(id_count)), nth_id(rng.below(id_count)))
  match rng.below(21) {
    0..=2 => :add(a)
    3..=6 => :resolve(a)
    7..=9 => :undo(random_merge(edit rng, model))
    10..=11 => :declare_distinct(a, b)
    12 => :merge_all(random_group(edit rng, id_count), a)
    else => :merge(a, b)
  }
}

pub fn random_group(edit rng: random.Rng, id_count: Int) -> List<Id> {
  List.filled_by(rng.below(7), _ => nth_id(rng.below(id_count)))
}

// Usually a merge that's in force, and sometimes one that's undone or unknown.
pub fn random_merge(edit rng: random.Rng, model: Model) -> MergeId {
  if rng.chance(0.8) and rng.choice(model.merges) is some(merge) { return merge.id }
  MergeId(rng.below(model.merge_count + 2))
}
