// Compares the package with a plain version that's written from the spec's words.
import random
import splitmix
import /redirects { Id, Merge, MergeId, OpenRefusal, Refusal, Table }
import /src/changes { Changes }
import /src/encoding
import /src/works { Limits }

// It has no links or shortcuts. It keeps what the curators said, forgets a merge that's undone, and
// works out every answer from the start.
type Model {
  known: Set<Id> = Set(),
  merges: List<Merge> = [],
  merge_count: u32 = 0,
  declared: List<(Id, Id)> = [],
}

// Each known identifier's live record.
fn Model.answers(self) -> Map<Id, Id> {
  var answers = Map.of(@known.keys(), id => (id, id))
  for merge in @merges {
    (retired, survivor) = (answers[merge.duplicate], answers[merge.into])
    for id in @known {
      if answers[id] == retired { answers[id] = survivor }
    }
  }

  answers
}

fn Model.check_known(self, ids: [Id]) fails Refusal {
  for id in ids {
    if not @known.has(id) { fail :unknown_id(id) }
  }
}

fn Model.merge(edit self, duplicate: Id, into: Id) -> MergeId fails Refusal {
  @check_known([duplicate, into])
  answers = @answers()
  for (a, b) in @declared.sorted() {
    if answers[a] == answers[duplicate] and answers[b] == answers[into] {
      fail :declared_distinct(a, b)
    }
  }

  @merge_count += 1
  @merges.push(Merge { id: MergeId(@merge_count), duplicate, into })
  MergeId(@merge_count)
}

// It makes the merges singly in a copy, which it only keeps if none is refused.
fn Model.merge_all(edit self, duplicates: [Id], into: Id) -> List<MergeId> fails Refusal {
  var group = List<Id>()
  for i, id in duplicates {
    if id != into and not duplicates[..i].has(id) { group.push(id) }
  }

  @check_known(group + [into])
  var trial = copy self, numbers = List<MergeId>()
  for duplicate in group { numbers.push(trial.merge(duplicate, into)) }
  self = trial
  numbers
}

fn Model.undo(edit self, id: MergeId) fails Refusal {
  if not 1 <= u32(id) <= @merge_count { fail :unknown_merge(id) }
  at = @merges.find_where(merge => merge.id == id) else fail :already_undone(id)
  _ = @merges.remove(at)
}

fn Model.declare_distinct(edit self, a: Id, b: Id) fails Refusal {
  @check_known([a, b])
  answers = @answers()
  if answers[a] == answers[b] { fail :same_record(answers[a]) }
  @declared.extend([(a, b), (b, a)])
}

type Step =
  | add(Id)
  | resolve(Id)
  | merge(Id, Id)
  | merge_all(List<Id>, Id)
  | undo(MergeId)
  | declare_distinct(Id, Id)

type Outcome =
  | done
  | is_new(Bool)
  | resolved(Id?)
  | merged(MergeId)
  | merged_all(List<MergeId>)
  | refused(Refusal)

fn Model.perform(edit self, step: Step) -> Outcome fails Refusal {
  match step {
    :add(id) => return :is_new(@known.add(id))
    :resolve(id) => return :resolved(@answers().get(id))
    :merge(duplicate, into) => return :merged(@merge(duplicate, into))
    :merge_all(duplicates, into) => return :merged_all(@merge_all(duplicates, into))
    :undo(id) => @undo(id)
    :declare_distinct(a, b) => @declare_distinct(a, b)
  }

  :done
}

fn perform(edit index: Table, step: Step) -> Outcome fails Refusal {
  match step {
    :add(id) => return :is_new(index.add(id))
    :resolve(id) => return :resolved(index.resolve(id))
    :merge(duplicate, into) => return :merged(index.merge(duplicate, into))
    :merge_all(duplicates, into) => return :merged_all(index.merge_all(duplicates, into))
    :undo(id) => index.undo(id)
    :declare_distinct(a, b) => index.declare_distinct(a, b)
  }

  :done
}

type Both { index: Table, model: Model = Model {} }

fn Both.step(edit self, step: Step) {
  expected = @model.perform(step) catch e { :refused(e) }
  actual = perform(edit @index, step) catch e { :refused(e) }
  expect actual == expected
  @expect_same_answers()
}

// This only reads the table, so stale shortcuts are still there for later steps to meet.
fn Both.expect_same_answers(self) {
  answers = @model.answers()
  expect @index.size() == answers.size
  for (a, b) in @model.declared { expect @index.peek(a) != @index.peek(b) }
  for id, live in answers {
    expect @index.peek(id) == live and @index.peek(live) == live
    aliases = answers.keys().filter(other => other != live and answers[other] == live)
    expect @index.aliases(id) == aliases.sorted()
    expect @index.merges(id) == @model.merges.filter(merge => answers[merge.duplicate] == live)
  }
}

// Sparse identifiers that include 0. Every fifth is among the values that stamps take.
fn nth_id(n: Int) -> Id {
  if n % 5 == 3 { Id(Int.max_value() - n / 5) } else { Id(n) << 56 }
}

// With the lower limits, small histories have stamps, stamps that expire, and refusals that
// are remembered.
table Tuning | limits: Limits {
  shipped    | Limits {}
  restamping | Limits { small_work: 2, few_declarations: 0 }
  mixed      | Limits { small_work: 1, restamped_at_once: 2, few_declarations: 1 }
  expiring   | Limits { small_work: 0, restamped_at_once: 0, few_declarations: 0 }
}

fn with_records(count: Int, tuning: Tuning) -> Both {
  var both = Both { index: redirects.with_limits(0, tuning.limits) }
  for n in 0..count { both.step(:add(nth_id(n))) }
  both
}

fn random_step(edit rng: random.Rng, model: Model, id_count: Int) -> Step {
  (a, b) = (nth_id(rng.below(id_count)), nth_id(rng.below(id_count)))
  match rng.below(21) {
    0..=2 => :add(a)
    3..=6 => :resolve(a)
    7..=9 => :undo(random_merge(edit rng, model))
    10..=11 => :declare_distinct(a, b)
    12 => :merge_all(random_group(edit rng, id_count), a)
    else => :merge(a, b)
  }
}

fn random_group(edit rng: random.Rng, id_count: Int) -> List<Id> {
  List.filled_by(rng.below(7), _ => nth_id(rng.below(id_count)))
}

// Usually a merge that's in force, and sometimes one that's undone or unknown.
fn random_merge(edit rng: random.Rng, model: Model) -> MergeId {
  if rng.chance(0.8) and rng.choice(model.merges) is some(merge) { return merge.id }
  MergeId(rng.below(model.merge_count + 2))
}

type IdCount = Int where 2 <= it <= 24

// Only half of the identifiers are added at first, so the table grows between merges and undos.
test "a random history gives the plain version's answers" (
  seed: u64,
  id_count: IdCount,
  tuning: Tuning,
) {
  var rng = random.new(seed), both = with_records(id_count / 2, tuning)
  for _ in 0..120 { both.step(random_step(edit rng, both.model, id_count)) }
}

test "any three merges of four records can be undone in any order" {
  var both = with_records(4, each(:shipped, :expiring))
  for _ in 0..3 { both.step(:merge(nth_id(each(0..4)), nth_id(each(0..4)))) }
  for n in 0..4 { both.step(:resolve(nth_id(n))) }
  for order in [[1, 2, 3], [1, 3, 2], [2, 1, 3], [2, 3, 1], [3, 1, 2], [3, 2, 1]] {
    var branch = copy both
    for number in order { branch.step(:undo(MergeId(number))) }
  }
}

test "a batch of references gets the plain version's answers" (
  seed: u64,
  id_count: IdCount,
  size: u8,
  tuning: Tuning,
) {
  var rng = random.new(seed), both = with_records(id_count, tuning)
  for _ in 0..30 { both.step(random_step(edit rng, both.model, id_count)) }
  references = List.filled_by(size, _ => nth_id(rng.below(id_count + 2)))
  answers = both.model.answers()
  expect both.index.resolve_all(references) == references.map(id => answers.get(id))
  both.expect_same_answers()
}

test "undoing several merges at once is the same as undoing each" (
  seed: u64,
  id_count: IdCount,
  tuning: Tuning,
) {
  var rng = random.new(seed), both = with_records(id_count, tuning)
  for _ in 0..3 {
    for _ in 0..25 { both.step(random_step(edit rng, both.model, id_count)) }
    count = rng.below(both.model.merges.size + 1)
    mistakes = rng.sample(both.model.merges, count).map(merge => merge.id)
    both.index.undo_all(mistakes)
    for mistake in mistakes { both.model.undo(mistake) }
    both.expect_same_answers()
  }
}

// Each group is tried on a copy, so the works stay apart while their declarations pile up.
test "a group is refused or merged just as the plain version's single merges are" (
  seed: u64,
  id_count: IdCount,
  tuning: Tuning,
) {
  var rng = random.new(seed), both = with_records(id_count, tuning)
  for _ in 0..30 {
    (a, b) = (nth_id(rng.below(id_count)), nth_id(rng.below(id_count)))
    both.step(if rng.chance(0.25) { :merge(a, b) } else { :declare_distinct(a, b) })
    var branch = copy both, singly = copy both.index
    branch.step(:merge_all(random_group(edit rng, id_count), nth_id(rng.below(id_count))))
    for merge in branch.model.merges[both.model.merges.size..] {
      singly.merge(merge.duplicate, merge.into)
    }

    expect save_of(branch.index) == save_of(singly)
  }
}

// Proposes every merge that the plain version refuses, so that each is asked for again and again.
fn Both.propose_refused(edit self) {
  answers = @model.answers()
  for (a, b) in Set.of(@model.declared.map(((a, b)) => (answers[a], answers[b]))) {
    expected = @model.perform(:merge(a, b)) catch e { :refused(e) }
    expect (perform(edit @index, :merge(a, b)) catch e { :refused(e) }) == expected
  }
}

type FewIds = Int where 3 <= it <= 9

test "a merge is refused just as the plain version's is, whatever was refused before" (
  seed: u64,
  id_count: FewIds,
  tuning: Tuning,
) {
  var rng = random.new(seed), both = with_records(id_count, tuning)
  for _ in 0..60 {
    both.step(random_step(edit rng, both.model, id_count))
    if rng.chance(0.7) { both.propose_refused() }
  }
}

// The plain version is never saved, so it's what each opened table has to go on agreeing with.
test "a history gives the same answers, however often it's saved, updated and opened" (
  seed: u64,
  id_count: IdCount,
  tuning: Tuning,
) {
  var rng = random.new(seed), both = with_records(id_count / 2, tuning)
  var save = both.index.save(), updates = List<List<u8>>()
  for _ in 0..20 {
    for _ in 0..rng.below(10) { both.step(random_step(edit rng, both.model, id_count)) }
    if rng.chance(0.2) {
      (save, updates) = (both.index.save(), [])
    } else {
      updates.push(both.index.update())
    }

    opened = redirects.open_with_limits(save, updates, tuning.limits)
    expect save_of(opened) == save_of(both.index)
    if rng.chance(0.4) { both.index = opened }
    both.expect_same_answers()
  }
}

fn save_of(take index: Table) -> List<u8> { index.save() }

// The inverse of `splitmix.mix`.
fn unmix(mixed: u64) -> u64 {
  var n = (mixed ^ (mixed >> 31) ^ (mixed >> 62)) *% 0x3196_42b2_d24d_8ec3
  n = (n ^ (n >> 27) ^ (n >> 54)) *% 0x96de_1b17_3f11_9089
  n ^ (n >> 30) ^ (n >> 60)
}

fn fingerprint_of(save: [u8]) -> u64 { encoding.decode(:save, save).end(0) }

// The identifier whose addition gives a table the same fingerprint as this save.
fn disguise(index: Table, save: [u8]) -> Id {
  unmix(fingerprint_of(save) -% fingerprint_of(save_of(index))) ^ splitmix.mix(1)
}

test "one identifier can give a table any other's fingerprint" (id: Id) {
  var index = Table(), other = Table()
  other.add(id)
  other.merge(id, into: id)
  index.add(disguise(index, other.save()))
  expect fingerprint_of(index.save()) == fingerprint_of(other.save())
}

// An update, with saves of what its table held where it starts and ends.
data Taken { update: List<u8>, start: List<u8>, end: List<u8> }

// Returns the saves and updates of one random history, which carries on across restarts. Half of
// its pieces end with an earlier one's fingerprint.
fn random_pieces(edit rng: random.Rng) -> (List<List<u8>>, List<Taken>) {
  var both = with_records(4, :shipped)
  var saves: List<List<u8>> = [both.index.save()], held = copy saves, taken = List<Taken>()
  for _ in 0..8 {
    for _ in 0..rng.below(4) { both.step(random_step(edit rng, both.model, 6)) }
    if rng.chance(0.5) {
      both.step(:add(disguise(both.index, held[rng.below(held.size)])))
    }

    end = save_of(both.index)
    if rng.chance(0.2) {
      saves.push(both.index.save())
    } else {
      taken.push(Taken { update: both.index.update(), start: held[held.size - 1], end })
    }

    if rng.chance(0.2) { both.index = Table.open(end) }
    held.push(end)
  }

  (saves, taken)
}

test "a table's pieces open just if each update follows what it starts from" (seed: u64) {
  var rng = random.new(seed)
  (saves, taken) = random_pieces(edit rng)
  for save in saves {
    var updates = List<List<u8>>(), held = copy save
    for _ in 0..40 {
      next = rng.choice(taken) else break
      updates.push(next.update)
      if next.start == held {
        held = next.end
        expect save_of(Table.open(save, updates)) == held
      } else {
        expect Table.open(save, updates) fails OpenRefusal {
          piece: :update(updates.size),
          fault: :out_of_sequence,
        }

        updates.pop()
      }
    }
  }
}

// Changes that are in order, and otherwise pay no attention to what's allowed.
fn forged_changes(edit rng: random.Rng, model: Model, start: u64, count: u64) -> Changes {
  var changes = Changes { start, start_count: if rng.chance(0.5) { count } else { none } }
  for _ in 0..rng.below(5) {
    (a, b) = (nth_id(rng.below(8)), nth_id(rng.below(8)))
    match rng.below(8) {
      0 => changes.added.push_unique(a)
      1 | 2 => changes.undone.push_unique(u32(random_merge(edit rng, model)))
      3 if a != b => changes.declared.push_unique((min(a, b), max(a, b)))
      else => changes.merges.push((a, b))
    }
  }

  changes.sort()
  changes
}

// Returns what a table would hold after these changes, or none if no table could hold that.
fn Model.after(take self, changes: Changes) -> Model? {
  for id in changes.added {
    if not @known.add(id) { return none }
  }

  for (duplicate, into) in changes.merges {
    @check_known([duplicate, into]) catch _ { return none }
    @merge_count += 1
    @merges.push(Merge { id: MergeId(@merge_count), duplicate, into })
  }

  for number in changes.undone {
    @undo(MergeId(number)) catch _ { return none }
  }

  for (a, b) in changes.declared {
    if @declared.has((a, b)) { return none }
    @declare_distinct(a, b) catch _ { return none }
  }

  answers = @answers()
  if @declared.any(((a, b)) => answers[a] == answers[b]) { none } else { self }
}

test "a forged update opens just if a table could hold the result, which keeps the rules" (
  seed: u64,
  tuning: Tuning,
) {
  var rng = random.new(seed), both = with_records(6, tuning), updates = List<List<u8>>()
  save = both.index.save()
  var start = fingerprint_of(save), count: u64 = 6
  for _ in 0..30 {
    changes = forged_changes(edit rng, both.model, start, count)
    updates.push(encoding.encode(:update, changes))
    if both.model.after(changes) is some(model) {
      (start, count) = (changes.end(both.model.merge_count), changes.count_after(count))
      both = Both { index: redirects.open_with_limits(save, updates, tuning.limits), model }
      both.expect_same_answers()
    } else {
      expect Table.open(save, updates) fails OpenRefusal {
        piece: :update(updates.size),
        fault: :damaged,
      }

      updates.pop()
    }
  }

  for _ in 0..20 { both.step(random_step(edit rng, both.model, 10)) }
}
