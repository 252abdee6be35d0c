// Compares the table with the plain version in helpers/plain.tests, after every step of a history.
import random
import /redirects { MergeId }
import ./helpers/histories { Tuning, nth_id, random_group, random_step, with_records }
import ./helpers/tables { save_of }

type IdCount = Int where 2 <= it <= 24

// Only half of the identifiers are added at first, so the table grows between merges and undos.
test "a random history gives the plain version's answers" (
  seed: u64,
  id_count: IdCount,
  tuning: Tuning,
) {
  var rng = random.new(seed), both = with_records(id_count / 2, tuning)
  for _ in 0..120 { both.step(random_step(edit rng, both.model, id_count)) }
}

test "any three merges of four records can be undone in any order" {
  var both = with_records(4, each(:shipped, :expiring))
  for _ in 0..3 { both.step(:merge(nth_id(each(0..4)), nth_id(each(0..4)))) }
  for n in 0..4 { both.step(:resolve(nth_id(n))) }
  for order in [[1, 2, 3], [1, 3, 2], [2, 1, 3], [2, 3, 1], [3, 1, 2], [3, 2, 1]] {
    var branch = copy both
    for number in order { branch.step(:undo(MergeId(number))) }
  }
}

test "a batch of references gets the plain version's answers" (
  seed: u64,
  id_count: IdCount,
  size: u8,
  tuning: Tuning,
) {
  var rng = random.new(seed), both = with_records(id_count, tuning)
  for _ in 0..30 { both.step(random_step(edit rng, both.model, id_count)) }
  references = List.filled_by(size, _ => nth_id(rng.below(id_count + 2)))
  answers = both.model.answers()
  expect both.index.resolve_all(references) == references.map(id => answers.get(id))
  both.expect_same_answers()
}

test "undoing several merges at once is the same as undoing each" (
  seed: u64,
  id_count: IdCount,
  tuning: Tuning,
) {
  var rng = random.new(seed), both = with_records(id_count, tuning)
  for _ in 0..3 {
    for _ in 0..25 { both.step(random_step(edit rng, both.model, id_count)) }
    count = rng.below(both.model.merges.size + 1)
    mistakes = rng.sample(both.model.merges, count).map(merge => merge.id)
    both.index.undo_all(mistakes)
    for mistake in mistakes { both.model.undo(mistake) }
    both.expect_same_answers()
  }
}

// Each group is tried on a copy, so the works stay apart while their declarations pile up.
test "a group is refused or merged just as the plain version's single merges are" (
  seed: u64,
  id_count: IdCount,
  tuning: Tuning,
) {
  var rng = random.new(seed), both = with_records(id_count, tuning)
  for _ in 0..30 {
    (a, b) = (nth_id(rng.below(id_count)), nth_id(rng.below(id_count)))
    both.step(if rng.chance(0.25) { :merge(a, b) } else { :declare_distinct(a, b) })
    var branch = copy both, singly = copy both.index
    branch.step(:merge_all(random_group(edit rng, id_count), nth_id(rng.below(id_count))))
    for merge in branch.model.merges[both.model.merges.size..] {
      singly.merge(merge.duplicate, merge.into)
    }

    expect save_of(branch.index) == save_of(singly)
  }
}

type FewIds = Int where 3 <= it <= 9

test "a merge is refused just as the plain version's is, whatever was refused before" (
  seed: u64,
  id_count: FewIds,
  tuning: Tuning,
) {
  var rng = random.new(seed), both = with_records(id_count, tuning)
  for _ in 0..60 {
    both.step(random_step(edit rng, both.model, id_count))
    if rng.chance(0.7) { both.propose_refused() }
  }
}

// The plain version is never saved, so it's what each opened table has to go on agreeing with.
test "a history gives the same answers, however often it's saved, updated and opened" (
  seed: u64,
  id_count: IdCount,
  tuning: Tuning,
) {
  var rng = random.new(seed), both = with_records(id_count / 2, tuning)
  var save = both.index.save(), updates = List<List<u8>>()
  for _ in 0..20 {
    for _ in 0..rng.below(10) { both.step(random_step(edit rng, both.model, id_count)) }
    if rng.chance(0.2) {
      (save, updates) = (both.index.save(), [])
    } else {
      updates.push(both.index.update())
    }

    opened = redirects.open_with_limits(save, updates, tuning.limits)
    expect save_of(opened) == save_of(both.index)
    if rng.chance(0.4) { both.index = opened }
    both.expect_same_answers()
  }
}
