// Saves tables, updates them and opens them again, as a caller would.
import codec
import sim
import /redirects { Fault, Id, Merge, OpenRefusal, StoredPiece, Table }
import /src/changes { Changes }
import /src/encoding
import /src/works { Limits }
import /test/helpers { ids_from, table_of }
import ./helpers/tables { peeked }

test "tables that hold the same have the same save, however they came to" {
  var first = table_of([1, 2, 3, 4])
  first.merge(1, into: 2)
  first.merge(2, into: 3)
  first.declare_distinct(3, 4)
  _ = first.resolve(1)

  var second = table_of([4, 3, 2, 1], Table(1000))
  for _ in 0..2 { second.declare_distinct(4, 3) }
  second.merge(1, into: 2)
  second.merge(2, into: 3)
  save = first.save()
  var opened = Table.open(save)
  expect second.save() == save and opened.save() == save
}

test "an empty table's save opens" {
  var index = Table()
  expect Table.open(index.save()).size() == 0
}

test "a save is within its size limit, even if every merge is undone" {
  var index = Table()
  expect index.save().size <= 100
  for id in Id(0)..300 { index.add(id) }
  for id in Id(1)..300 {
    index.undo(index.merge(id, into: 0))
    index.declare_distinct(id, 0)
  }

  expect index.save().size <= 8 * 300 + 20 * (299 + 299) + 100
}

test "a merge can still be undone in an opened table, which leaves the original alone" {
  var index = table_of([101, 202, 303])
  index.merge(101, into: 202)
  index.merge(303, into: 101)
  var opened = Table.open(index.save())
  expect opened.resolve(303) == 202 and opened.aliases(202) == [101, 303]
  opened.undo(1)
  expect opened.resolve_all([303, 101, 202]) == [101, 101, 202]
  expect index.resolve(303) == 202
}

test "undone merges stay undone, numbering carries on, and declarations still hold" {
  var index = table_of([1, 2, 3])
  index.undo(index.merge(1, into: 2))
  index.declare_distinct(1, 2)
  index.undo(index.merge(3, into: 2))
  var opened = Table.open(index.save())
  expect opened.undo(each(1, 2)) fails :already_undone(_)
  expect opened.undo(3) fails :unknown_merge(3)
  expect opened.merge(3, into: 1) == 3
  expect opened.merge(3, into: 2) fails :declared_distinct(1, 2)
}

test "a merge's number is given again if no piece that's opened holds the merge" {
  var index = table_of([1, 2, 3, 4])
  save = index.save()
  expect index.merge(1, into: 2) == 1
  var without = Table.open(save), whole = Table.open(save, [index.update()])
  expect without.merge(3, into: 4) == 1 and whole.merge(3, into: 4) == 2
}

test "the extreme identifiers are kept, and so is a merge that joined nothing new" {
  var index = table_of([0, 5, 18446744073709551615])
  index.merge(0, into: 5)
  index.merge(5, into: 0)
  var opened = Table.open(index.save())
  expect opened.size() == 3 and opened.resolve(u64.max_value()) == u64.max_value()
  expect opened.resolve_all([0, 5]) == [5, 5]
  expect opened.merges(5)
    == [Merge { id: 1, duplicate: 0, into: 5 }, Merge { id: 2, duplicate: 5, into: 0 }]
  opened.undo(1)
  expect opened.resolve_all([0, 5]) == [0, 0]
}

test "a table that was never saved or opened refuses to give an update" {
  var index = table_of([1, 2])
  expect index.update() fails :never_saved
  expect index.update() fails :never_saved
}

test "a table that was never saved spends no memory on updates" {
  var index = Table(1000)
  spent = sim.bytes_allocated(() => {
    for id in Id(0)..1000 { index.add(id) }
  })

  expect spent == 0
}

test "an update lists each change once, and nothing from before the latest save" {
  var index = table_of([1, 2, 3])
  _ = index.save()
  index.merge(1, into: 2)
  index.declare_distinct(1, 3)
  _ = index.save()
  for id in [Id(5), 4, 5, 1] { index.add(id) }
  index.merge(4, into: 1)
  index.undo_all([2, 1, 2])
  for (a, b) in [(Id(5), Id(4)), (4, 5), (3, 1)] { index.declare_distinct(a, b) }
  expect encoding.decode(:update, index.update())
    is Changes { added: [4, 5], merges: [(4, 1)], undone: [1, 2], declared: [(4, 5)], .. }
}

test "lookups, refused calls and repeats add nothing to an update" {
  var index = table_of([1, 2, 3])
  index.merge(1, into: 2)
  index.declare_distinct(2, 3)
  _ = index.save()
  empty = index.update()
  _ = index.resolve_all([1, 2, 9])
  index.add(1)
  index.declare_distinct(3, 2)
  expect index.merge(1, into: 3) fails :declared_distinct(2, 3)
  expect index.undo_all([1, 2]) fails :unknown_merge(2)
  expect index.declare_distinct(1, 2) fails :same_record(2)
  expect index.update() == empty
}

test "an update costs the same, however large the table is" {
  costs = [10, 10_000].map(size => {
    var index = table_of(ids_from(0, Id(size)))
    for id in 2..Id(size) { index.merge(id, into: 1) }
    _ = index.save()
    index.undo(index.merge(0, into: 1))
    sim.bytes_allocated(() => { _ = index.update() })
  })

  expect costs[0] == costs[1]
}

// A save, and the two updates that follow it.
fn sample() -> (List<u8>, List<u8>, List<u8>) {
  var index = table_of([1, 2, 3])
  index.merge(1, into: 2)
  save = index.save()
  index.add(4)
  index.merge(3, into: 1)
  first = index.update()
  index.undo(1)
  index.declare_distinct(1, 2)
  index.merge(4, into: 2)
  (save, first, index.update())
}

test "a table opens as it was at the last update that it's given" {
  (s, a, b) = sample()
  expect peeked(Table.open(s)) == [2, 2, 3] and Table.open(s).peek(4) is none
  expect peeked(Table.open(s, [a])) == [2, 2, 2, 4]
  expect peeked(Table.open(s, [a, b])) == [1, 2, 1, 2]
}

test "an opened table's updates continue the sequence" {
  (s, a, b) = sample()
  var opened = Table.open(s, [a, b])
  opened.undo(2)
  c = opened.update()
  _ = opened.resolve(4)
  opened.add(4)
  expect opened.merge(4, into: 1) fails :declared_distinct(2, 1)
  d = opened.update()
  expect encoding.decode(:update, d)
    is Changes { added: [], merges: [], undone: [], declared: [], .. }

  var last = Table.open(s, [a, b, c, d])
  expect peeked(last) == [1, 2, 3, 2]
  expect last.merge(3, into: 1) == 4
}

fn refusal(save: [u8], updates: [List<u8>]) -> (StoredPiece, Fault)? {
  _ = Table.open(save, updates) catch e { return (e.piece, e.fault) }
  none
}

test "an update that's missing, repeated or from another table is out of sequence" {
  (s, a, b) = sample()
  expect refusal(s, [b]) == (:update(1), :out_of_sequence)
  expect refusal(s, [a, a]) == (:update(2), :out_of_sequence)
  var other = table_of([1, 2, 3])
  other.merge(2, into: 1)
  expect refusal(other.save(), [a]) == (:update(1), :out_of_sequence)
}

test "a missing update is noticed, however little it changed" {
  var index = table_of([1, 2])
  index.merge(1, into: 1)
  save = index.save()
  match each(0..4) {
    0 => index.add(0)
    1 => index.merge(1, into: 1)
    2 => index.undo(1)
    else => index.declare_distinct(1, 2)
  }

  _ = index.update()
  expect refusal(save, [index.update()]) == (:update(1), :out_of_sequence)
}

// Adding this identifier leaves a table's fingerprint as it was.
const traceless: Id = 6238072747940578789

test "an addition that leaves the fingerprint alone can't be left out, repeated or moved" {
  var index = table_of([1])
  s = index.save()
  index.add(traceless)
  a = index.update()
  index.add(2)
  b = index.update()
  index.merge(traceless, into: 2)
  c = index.update()
  expect refusal(s, [b]) == (:update(1), :out_of_sequence)
  expect refusal(s, [b, c]) == (:update(1), :out_of_sequence)
  expect refusal(s, [b, a]) == (:update(1), :out_of_sequence)
  expect refusal(s, [a, a]) == (:update(2), :out_of_sequence)
  expect Table.open(s, [a, b, c]).peek(traceless) == 2
}

test "a declaration or a merge that leaves the fingerprint alone can't be left out" {
  is_declaring = each(true, false)
  other: Id = if is_declaring { 16615945980102658620 } else { 18192437453328564145 }
  var index = table_of([1, other])
  save = index.save()
  if is_declaring { index.declare_distinct(1, other) } else { index.merge(1, into: other) }
  _ = index.update()
  index.add(2)
  expect refusal(save, [index.update()]) == (:update(1), :out_of_sequence)
}

test "an update with no changes can be left out or repeated" {
  var index = table_of([1])
  s = index.save()
  a = index.update()
  index.add(2)
  b = index.update()
  expect Table.open(s, [b]).size() == 2 and Table.open(s, [a, a, b]).size() == 2
}

test "an update follows any pieces that hold what it starts from" {
  (s, a, b) = sample()
  var opened = Table.open(s, [a])
  empty = opened.update()
  expect peeked(Table.open(opened.save(), [empty, empty, b])) == [1, 2, 1, 2]
}

test "after an update and then a backup, later updates follow both the old pieces and the backup" {
  var index = table_of([1])
  s = index.save()
  index.add(2)
  a = index.update()
  backup = index.save()
  index.add(3)
  b = index.update()
  var first = Table.open(s, [a, b]), second = Table.open(backup, [b])
  expect first.size() == 3 and second.size() == 3 and first.save() == second.save()
  expect refusal(s, [b]) == (:update(1), :out_of_sequence)
}

test "changes that only a backup holds are missed by the old pieces" {
  var index = table_of([1])
  s = index.save()
  index.add(2)
  backup = index.save()
  index.add(3)
  update = index.update()
  expect refusal(s, [update]) == (:update(1), :out_of_sequence)
  expect Table.open(backup, [update]).size() == 3
}

test "a save and an update can't stand in for each other" {
  (s, a, _) = sample()
  expect refusal(a, []) == (:save, :not_a_save)
  expect refusal(s, [s]) == (:update(1), :not_an_update)
}

// The bytes cut short at each length, with a byte added, and with each byte changed.
fn damaged(bytes: [u8]) -> List<List<u8>> {
  var copies = List.filled_by(bytes.size, size => copy bytes[..size])
  copies.push(concat([bytes, [0]]))
  for at in 0..bytes.size {
    var altered = copy bytes
    altered[at] ^= 1 << (at % 8)
    copies.push(altered)
  }

  copies
}

test "the refusal names the first piece that's damaged" {
  (s, a, b) = sample()
  for bad in damaged(s) { expect refusal(bad, [a, b]) == (:save, :damaged) }
  for bad in damaged(a) { expect refusal(s, [bad, b]) == (:update(1), :damaged) }
  for bad in damaged(b) { expect refusal(s, [a, bad]) == (:update(2), :damaged) }
  expect refusal(s, [copy a[..20], s]) == (:update(1), :damaged)
}

fn message(piece: StoredPiece, fault: Fault) -> Text { "{OpenRefusal { piece, fault }}" }

test message {
  :save, :not_a_save           => "the save isn't a redirect table's save"
  :update(1), :not_an_update   => "update 1 isn't a redirect table's update"
  :save, :later_version        => "the save is in a later version of the format"
  :update(7), :damaged         => "update 7 is damaged"
  :update(7), :out_of_sequence => "update 7 doesn't start from what the pieces before it hold"
}

// These were worked out from the format's description by another program. Never change them, since
// every later release has to open them.
const first_save: List<Text> = [
  "5244495253415645010000000000000000000000",
  "0300000000000000020000000000000001000000000000000100000000000000",
  "01000000000000000200000000000000ffffffffffffffff",
  "01000000000000000200000000000000ffffffffffffffff0100000000000000",
  "020000000200000000000000ffffffffffffffff",
  "fed479c6c4ec0d53",
]

const first_update: List<Text> = [
  "5244495255504454010000003e5deb4378bcb83d",
  "0100000000000000010000000000000001000000000000000100000000000000",
  "0000000000000000",
  "0000000000000000ffffffffffffffff",
  "0100000001000000000000000200000000000000",
  "7281f6052c361cb0",
]

// The same update in version 2.
const counted_update: List<Text> = [
  "5244495255504454020000003e5deb4378bcb83d",
  "0100000000000000010000000000000001000000000000000100000000000000",
  "0000000000000000",
  "0000000000000000ffffffffffffffff",
  "0100000001000000000000000200000000000000",
  "0700000000000000",
  "46d147dc784aef96",
]

fn bytes_of(lines: [Text]) -> List<u8> { codec.from_hex(lines.join("")) else panic("it's hex") }

test "a save and an update are written in the format, byte for byte" {
  var index = table_of([1, 2, u64.max_value()])
  index.merge(1, into: 2)
  index.undo(index.merge(u64.max_value(), into: 1))
  index.declare_distinct(u64.max_value(), 2)
  expect index.save() == bytes_of(first_save)
  index.add(0)
  index.merge(0, into: u64.max_value())
  index.undo(1)
  index.declare_distinct(1, 2)
  expect index.update() == bytes_of(counted_update)
}

test "every version of the format opens" {
  update = each(bytes_of(first_update), bytes_of(counted_update))
  var opened = Table.open(bytes_of(first_save), [update])
  expect opened.resolve_all([0, 1, 2, 3]) == [u64.max_value(), 1, 2, none]
  expect opened.merge(2, into: 0) fails :declared_distinct(2, u64.max_value())
  expect opened.merge(1, into: 0) == 4
}

// The release that wrote version 1 gave these: a save of 1 and 2, and an update that merges them.
const stored_save: List<Text> = [
  "5244495253415645010000000000000000000000",
  "0200000000000000000000000000000000000000000000000000000000000000",
  "01000000000000000200000000000000",
  "2c8b298af142a870",
]

const stored_update: List<Text> = [
  "524449525550445401000000f5f4743f88181d73",
  "0000000000000000010000000000000000000000000000000000000000000000",
  "01000000000000000200000000000000",
  "13c0382a8542e278",
]

test "new updates follow pieces of the first version, and one that's missing is noticed" {
  (s, stored) = (bytes_of(stored_save), bytes_of(stored_update))
  var index = Table.open(s, [stored])
  expect index.peek(1) == 2
  index.add(traceless)
  a = index.update()
  index.undo(1)
  b = index.update()
  opened = Table.open(s, [stored, a, b])
  expect opened.size() == 3 and opened.peek(1) == 1
  expect refusal(s, [stored, b]) == (:update(2), :out_of_sequence)
}

test "an update of the first version is out of sequence by its fingerprint" {
  (s, stored) = (bytes_of(stored_save), bytes_of(stored_update))
  expect refusal(s, [stored, stored]) == (:update(2), :out_of_sequence)
  expect refusal(bytes_of(first_save), [stored]) == (:update(1), :out_of_sequence)
}

test "a forged save that no table could hold is damaged, and is named before a later fault" {
  forged = each(
    Changes { start: 1 },
    Changes { added: [1], merges: [(1, 2)] },
    Changes { added: [1], merges: [(2, 1)], undone: [1] },
    Changes { added: [1, 2], merges: [(1, 2)], undone: [0] },
    Changes { added: [1, 2], merges: [(1, 2)], undone: [2] },
    Changes { added: [1], declared: [(1, 2)] },
    Changes { added: [1, 2, 3], merges: [(1, 2), (2, 3)], declared: [(1, 3)] },
  )

  (_, a, _) = sample()
  expect refusal(encoding.encode(:save, forged), []) == (:save, :damaged)
  expect refusal(encoding.encode(:save, forged), [a]) == (:save, :damaged)
}

test "a forged join of distinct records is never made, even if a later update undoes it" {
  joined = Changes { added: [1, 2], merges: [(1, 2)], declared: [(1, 2)] }
  save = encoding.encode(:save, joined)
  update = encoding.encode(:update, Changes { start: joined.end(0), undone: [1] })
  expect refusal(save, []) == (:save, :damaged)
  opened = Table.open(save, [update])
  expect peeked(opened) == [1, 2] and opened.peek(3) is none and opened.peek(4) is none
}

test "a save with more than a table has room for is damaged" {
  var index = table_of([1, 2, 3])
  index.merge(1, into: 2)
  index.undo(index.merge(2, into: 3))
  limits = each(Limits { identifiers: 2 }, Limits { merges: 0 }, Limits { merges: 1 })
  expect redirects.open_with_limits(index.save(), [], limits) fails OpenRefusal {
    piece: :save,
    fault: :damaged,
  }
}
