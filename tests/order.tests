// Opens updates that were left out, repeated or moved, or that follow another save.
import /redirects { Id, Table }
import /test/helpers { table_of }
import ./helpers/pieces { refusal, sample, traceless }
import ./helpers/tables { peeked }

test "an update that's missing, repeated or from another table is out of sequence" {
  (s, a, b) = sample()
  expect refusal(s, [b]) == (:update(1), :out_of_sequence)
  expect refusal(s, [a, a]) == (:update(2), :out_of_sequence)
  var other = table_of([1, 2, 3])
  other.merge(2, into: 1)
  expect refusal(other.save(), [a]) == (:update(1), :out_of_sequence)
}

test "a missing update is noticed, however little it changed" {
  var index = table_of([1, 2])
  index.merge(1, into: 1)
  save = index.save()
  match each(0..4) {
    0 => index.add(0)
    1 => index.merge(1, into: 1)
    2 => index.undo(1)
    else => index.declare_distinct(1, 2)
  }

  _ = index.update()
  expect refusal(save, [index.update()]) == (:update(1), :out_of_sequence)
}

test "an addition that leaves the fingerprint alone can't be left out, repeated or moved" {
  var index = table_of([1])
  s = index.save()
  index.add(traceless)
  a = index.update()
  index.add(2)
  b = index.update()
  index.merge(traceless, into: 2)
  c = index.update()
  expect refusal(s, [b]) == (:update(1), :out_of_sequence)
  expect refusal(s, [b, c]) == (:update(1), :out_of_sequence)
  expect refusal(s, [b, a]) == (:update(1), :out_of_sequence)
  expect refusal(s, [a, a]) == (:update(2), :out_of_sequence)
  expect Table.open(s, [a, b, c]).peek(traceless) == 2
}

test "a declaration or a merge that leaves the fingerprint alone can't be left out" {
  is_declaring = each(true, false)
  other: Id = if is_declaring { 16615945980102658620 } else { 18192437453328564145 }
  var index = table_of([1, other])
  save = index.save()
  if is_declaring { index.declare_distinct(1, other) } else { index.merge(1, into: other) }
  _ = index.update()
  index.add(2)
  expect refusal(save, [index.update()]) == (:update(1), :out_of_sequence)
}

test "an update with no changes can be left out or repeated" {
  var index = table_of([1])
  s = index.save()
  a = index.update()
  index.add(2)
  b = index.update()
  expect Table.open(s, [b]).size() == 2 and Table.open(s, [a, a, b]).size() == 2
}

test "an update follows any pieces that hold what it starts from" {
  (s, a, b) = sample()
  var opened = Table.open(s, [a])
  empty = opened.update()
  expect peeked(Table.open(opened.save(), [empty, empty, b])) == [1, 2, 1, 2]
}

test "after an update and then a backup, later updates follow both the old pieces and the backup" {
  var index = table_of([1])
  s = index.save()
  index.add(2)
  a = index.update()
  backup = index.save()
  index.add(3)
  b = index.update()
  var first = Table.open(s, [a, b]), second = Table.open(backup, [b])
  expect first.size() == 3 and second.size() == 3 and first.save() == second.save()
  expect refusal(s, [b]) == (:update(1), :out_of_sequence)
}

test "changes that only a backup holds are missed by the old pieces" {
  var index = table_of([1])
  s = index.save()
  index.add(2)
  backup = index.save()
  index.add(3)
  update = index.update()
  expect refusal(s, [update]) == (:update(1), :out_of_sequence)
  expect Table.open(backup, [update]).size() == 3
}
