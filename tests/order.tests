// Opens updates that were left out, repeated or moved, or that follow another save.
import random
import splitmix
import /redirects { Id, OpenRefusal, Table }
import /test/helpers { table_of }
import ./helpers/histories { random_step, with_records }
import ./helpers/pieces { end_of, refusal, sample, traceless }
import ./helpers/tables { peeked, save_of }

test "an update that's missing, repeated or from another table is out of sequence" {
  (s, a, b) = sample()
  expect refusal(s, [b]) == (:update(1), :out_of_sequence)
  expect refusal(s, [a, a]) == (:update(2), :out_of_sequence)
  var other = table_of([1, 2, 3])
  other.merge(2, into: 1)
  expect refusal(other.save(), [a]) == (:update(1), :out_of_sequence)
}

test "a missing update is noticed, however little it changed" {
  var index = table_of([1, 2])
  index.merge(1, into: 1)
  save = index.save()
  match each(0..4) {
    0 => index.add(0)
    1 => index.merge(1, into: 1)
    2 => index.undo(1)
    else => index.declare_distinct(1, 2)
  }

  _ = index.update()
  expect refusal(save, [index.update()]) == (:update(1), :out_of_sequence)
}

test "an addition that leaves the fingerprint alone can't be left out, repeated or moved" {
  var index = table_of([1])
  s = index.save()
  index.add(traceless)
  a = index.update()
  index.add(2)
  b = index.update()
  index.merge(traceless, into: 2)
  c = index.update()
  expect refusal(s, [b]) == (:update(1), :out_of_sequence)
  expect refusal(s, [b, c]) == (:update(1), :out_of_sequence)
  expect refusal(s, [b, a]) == (:update(1), :out_of_sequence)
  expect refusal(s, [a, a]) == (:update(2), :out_of_sequence)
  expect Table.open(s, [a, b, c]).peek(traceless) == 2
}

test "a declaration or a merge that leaves the fingerprint alone can't be left out" {
  is_declaring = each(true, false)
  other: Id = if is_declaring { 16615945980102658620 } else { 18192437453328564145 }
  var index = table_of([1, other])
  save = index.save()
  if is_declaring { index.declare_distinct(1, other) } else { index.merge(1, into: other) }
  _ = index.update()
  index.add(2)
  expect refusal(save, [index.update()]) == (:update(1), :out_of_sequence)
}

test "an update with no changes can be left out or repeated" {
  var index = table_of([1])
  s = index.save()
  a = index.update()
  index.add(2)
  b = index.update()
  expect Table.open(s, [b]).size() == 2 and Table.open(s, [a, a, b]).size() == 2
}

test "an update follows any pieces that hold what it starts from" {
  (s, a, b) = sample()
  var opened = Table.open(s, [a])
  empty = opened.update()
  expect peeked(Table.open(opened.save(), [empty, empty, b])) == [1, 2, 1, 2]
}

// A save of 1, and four updates. One table that was opened from it adds 2, and then 3. Another adds
// both at once, and then merges them.
fn forked() -> (List<u8>, [List<u8>; 4]) {
  var original = table_of([1])
  save = original.save()
  var first = Table.open(save), second = Table.open(save)
  first.add(2)
  a = first.update()
  first.add(3)
  for id in [Id(3), 2] { second.add(id) }
  c = second.update()
  second.merge(2, into: 3)
  (save, [a, first.update(), c, second.update()])
}

test "an update follows another table's updates just where the two held the same" {
  (s, [a, b, c, d]) = forked()
  expect Table.open(s, [a, b, d]).peek(2) == 3
  expect refusal(s, [a, d]) == (:update(2), :out_of_sequence)
  expect refusal(s, [c, b]) == (:update(2), :out_of_sequence)
}

test "an update is only out of sequence if it's intact, and is then named before later damage" {
  (s, [a, b, _, _]) = forked()
  expect refusal(s, [copy b[..b.size - 1]]) == (:update(1), :damaged)
  expect refusal(s, [b, copy a[..a.size - 1]]) == (:update(1), :out_of_sequence)
}

test "after an update and then a backup, later updates follow both the old pieces and the backup" {
  var index = table_of([1])
  s = index.save()
  index.add(2)
  a = index.update()
  backup = index.save()
  index.add(3)
  b = index.update()
  var first = Table.open(s, [a, b]), second = Table.open(backup, [b])
  expect first.size() == 3 and second.size() == 3 and first.save() == second.save()
  expect refusal(s, [b]) == (:update(1), :out_of_sequence)
}

test "changes that only a backup holds are missed by the old pieces" {
  var index = table_of([1])
  s = index.save()
  index.add(2)
  backup = index.save()
  index.add(3)
  update = index.update()
  expect refusal(s, [update]) == (:update(1), :out_of_sequence)
  expect Table.open(backup, [update]).size() == 3
}

// The inverse of `splitmix.mix`.
fn unmix(mixed: u64) -> u64 {
  var n = (mixed ^ (mixed >> 31) ^ (mixed >> 62)) *% 0x3196_42b2_d24d_8ec3
  n = (n ^ (n >> 27) ^ (n >> 54)) *% 0x96de_1b17_3f11_9089
  n ^ (n >> 30) ^ (n >> 60)
}

fn fingerprint_of(save: [u8]) -> u64 { end_of(save).fingerprint }

// The identifier whose addition gives a table the same fingerprint as this save.
fn disguise(index: Table, save: [u8]) -> Id {
  unmix(fingerprint_of(save) -% fingerprint_of(save_of(index))) ^ splitmix.mix(1)
}

test "one identifier can give a table any other's fingerprint" (id: Id) {
  var index = Table(), other = Table()
  other.add(id)
  other.merge(id, into: id)
  index.add(disguise(index, other.save()))
  expect fingerprint_of(index.save()) == fingerprint_of(other.save())
}

// An update, with saves of what its table held where it starts and ends.
data Taken { update: List<u8>, start: List<u8>, end: List<u8> }

// Returns the saves and updates of one random history, which carries on across restarts. Half of
// its pieces end with an earlier one's fingerprint.
fn random_pieces(edit rng: random.Rng) -> (List<List<u8>>, List<Taken>) {
  var both = with_records(4, :shipped)
  var saves: List<List<u8>> = [both.index.save()], held = copy saves, taken = List<Taken>()
  for _ in 0..8 {
    for _ in 0..rng.below(4) { both.step(random_step(edit rng, both.model, 6)) }
    if rng.chance(0.5) {
      both.step(:add(disguise(both.index, held[rng.below(held.size)])))
    }

    end = save_of(both.index)
    if rng.chance(0.2) {
      saves.push(both.index.save())
    } else {
      taken.push(Taken { update: both.index.update(), start: held[held.size - 1], end })
    }

    if rng.chance(0.2) { both.index = Table.open(end) }
    held.push(end)
  }

  (saves, taken)
}

test "a table's pieces open just if each update follows what it starts from" (seed: u64) {
  var rng = random.new(seed)
  (saves, taken) = random_pieces(edit rng)
  for save in saves {
    var updates = List<List<u8>>(), held = copy save
    for _ in 0..40 {
      next = rng.choice(taken) else break
      updates.push(next.update)
      if next.start == held {
        held = next.end
        expect save_of(Table.open(save, updates)) == held
      } else {
        expect Table.open(save, updates) fails OpenRefusal {
          piece: :update(updates.size),
          fault: :out_of_sequence,
        }

        updates.pop()
      }
    }
  }
}
