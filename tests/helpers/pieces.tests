// What the tests of saves and updates share.
import /redirects { Fault, Id, StoredPiece, Table }
import /src/encoding
import /src/point { Point }
import /test/helpers { table_of }

// A save, and the two updates that follow it.
pub fn sample() -> (List<u8>, List<u8>, List<u8>) {
  var index = table_of([1, 2, 3])
  index.merge(1, into: 2)
  save = index.save()
  index.add(4)
  index.merge(3, into: 1)
  first = index.update()
  index.undo(1)
  index.declare_distinct(1, 2)
  index.merge(4, into: 2)
  (save, first, index.update())
}

// Why these pieces don't open, or none if they do.
pub fn refusal(save: [u8], updates: [List<u8>]) -> (StoredPiece, Fault)? {
  _ = Table.open(save, updates) catch e { return (e.piece, e.fault) }
  none
}

// The point where the update after this save starts.
pub fn end_of(save: [u8]) -> Point { Point {}.after(encoding.decode(:save, Point {}, save)) }

// Adding this identifier leaves a table's fingerprint as it was.
pub const traceless: Id = 6238072747940578789
