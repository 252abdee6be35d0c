// Opens pieces that an accident has spoiled. src/encoding.tests has more on a single piece.
import /redirects { Fault, OpenRefusal, StoredPiece }
import ./helpers/pieces { refusal, sample }

test "a save and an update can't stand in for each other" {
  (s, a, _) = sample()
  expect refusal(a, []) == (:save, :not_a_save)
  expect refusal(s, [s]) == (:update(1), :not_an_update)
}

// The bytes cut short at each length, with a byte added, and with each byte changed.
fn damaged(bytes: [u8]) -> List<List<u8>> {
  var copies = List.filled_by(bytes.size, size => copy bytes[..size])
  copies.push(concat([bytes, [0]]))
  for at in 0..bytes.size {
    var altered = copy bytes
    altered[at] ^= 1 << (at % 8)
    copies.push(altered)
  }

  copies
}

test "the refusal names the first piece that's damaged" {
  (s, a, b) = sample()
  for bad in damaged(s) { expect refusal(bad, [a, b]) == (:save, :damaged) }
  for bad in damaged(a) { expect refusal(s, [bad, b]) == (:update(1), :damaged) }
  for bad in damaged(b) { expect refusal(s, [a, bad]) == (:update(2), :damaged) }
  expect refusal(s, [copy a[..20], s]) == (:update(1), :damaged)
}

fn message(piece: StoredPiece, fault: Fault) -> Text { "{OpenRefusal { piece, fault }}" }

test message {
  :save, :not_a_save           => "the save isn't a redirect table's save"
  :update(1), :not_an_update   => "update 1 isn't a redirect table's update"
  :save, :later_version        => "the save is in a later version of the format"
  :update(7), :damaged         => "update 7 is damaged"
  :update(7), :out_of_sequence => "update 7 doesn't start from what the pieces before it hold"
}
