// Holds the format to fixed bytes, which are named for their table, their kind and their version.
// Never change them, since every later release has to open them.
import codec
import /redirects { Table }
import /test/helpers { table_of }
import ./helpers/pieces { refusal, traceless }

// The mixed table has every kind of change, in its save and again in its update. Another program
// worked these out from the format's description.
const mixed_save_v1: List<Text> = [
  "5244495253415645010000000000000000000000",
  "0300000000000000020000000000000001000000000000000100000000000000",
  "01000000000000000200000000000000ffffffffffffffff",
  "01000000000000000200000000000000ffffffffffffffff0100000000000000",
  "020000000200000000000000ffffffffffffffff",
  "fed479c6c4ec0d53",
]

const mixed_update_v1: List<Text> = [
  "5244495255504454010000003e5deb4378bcb83d",
  "0100000000000000010000000000000001000000000000000100000000000000",
  "0000000000000000",
  "0000000000000000ffffffffffffffff",
  "0100000001000000000000000200000000000000",
  "7281f6052c361cb0",
]

// The same update in version 2.
const mixed_update_v2: List<Text> = [
  "5244495255504454020000003e5deb4378bcb83d",
  "0100000000000000010000000000000001000000000000000100000000000000",
  "0000000000000000",
  "0000000000000000ffffffffffffffff",
  "0100000001000000000000000200000000000000",
  "0700000000000000",
  "46d147dc784aef96",
]

fn bytes_of(lines: [Text]) -> List<u8> { codec.from_hex(lines.join("")) else panic("it's hex") }

test "a save and an update are written in the format, byte for byte" {
  var index = table_of([1, 2, u64.max_value()])
  index.merge(1, into: 2)
  index.undo(index.merge(u64.max_value(), into: 1))
  index.declare_distinct(u64.max_value(), 2)
  expect index.save() == bytes_of(mixed_save_v1)
  index.add(0)
  index.merge(0, into: u64.max_value())
  index.undo(1)
  index.declare_distinct(1, 2)
  expect index.update() == bytes_of(mixed_update_v2)
}

test "each piece has the size that the format gives it" {
  var index = Table()
  expect index.save().size == 60 and index.update().size == 68
  index.add(1)
  index.add(2)
  index.undo(index.merge(1, into: 2))
  index.declare_distinct(1, 2)
  expect index.update().size == 120 and index.save().size == 112
}

test "every version of the format opens" {
  update = each(bytes_of(mixed_update_v1), bytes_of(mixed_update_v2))
  var opened = Table.open(bytes_of(mixed_save_v1), [update])
  expect opened.resolve_all([0, 1, 2, 3]) == [u64.max_value(), 1, 2, none]
  expect opened.merge(2, into: 0) fails :declared_distinct(2, u64.max_value())
  expect opened.merge(1, into: 0) == 4
}

// The pair's save has 1 and 2, and its update merges them. The release that wrote version 1 gave
// these.
const pair_save_v1: List<Text> = [
  "5244495253415645010000000000000000000000",
  "0200000000000000000000000000000000000000000000000000000000000000",
  "01000000000000000200000000000000",
  "2c8b298af142a870",
]

const pair_update_v1: List<Text> = [
  "524449525550445401000000f5f4743f88181d73",
  "0000000000000000010000000000000000000000000000000000000000000000",
  "01000000000000000200000000000000",
  "13c0382a8542e278",
]

test "new updates follow pieces of the first version, and one that's missing is noticed" {
  (s, earlier) = (bytes_of(pair_save_v1), bytes_of(pair_update_v1))
  var index = Table.open(s, [earlier])
  expect index.peek(1) == 2
  index.add(traceless)
  a = index.update()
  index.undo(1)
  b = index.update()
  opened = Table.open(s, [earlier, a, b])
  expect opened.size() == 3 and opened.peek(1) == 1
  expect refusal(s, [earlier, b]) == (:update(2), :out_of_sequence)
}

test "an update of the first version is out of sequence by its fingerprint" {
  (s, earlier) = (bytes_of(pair_save_v1), bytes_of(pair_update_v1))
  expect refusal(s, [earlier, earlier]) == (:update(2), :out_of_sequence)
  expect refusal(bytes_of(mixed_save_v1), [earlier]) == (:update(1), :out_of_sequence)
}
