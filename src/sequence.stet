// A save and its updates, read before any of their changes are made. That way it's known from the
// start which merges end up undone.
import ./changes { Changes }
import ./encoding { Fault, Kind }

pub type Sequence {
  pub readonly pieces: List<Changes> = [],
  pub readonly fingerprint: u64 = 0,        // It's of what the pieces hold together.
  pub readonly is_undone: List<Bool> = [],  // It has an item for each of their merges.
}
  claim @is_undone.size == @pieces.sum(piece => piece.merges.size)

pub fn Sequence.new() -> Sequence { Sequence {} }

// Reads the next piece. If that's refused, nothing changes.
pub fn Sequence.read(edit self, kind: Kind, bytes: [u8]) fails Fault {
  piece = encoding.decode(kind, bytes)
  if piece.start != @fingerprint {
    fail if kind is :save { :damaged } else { :out_of_sequence }
  }

  earlier = @is_undone.size
  for number in piece.undone {
    if not 1 <= number <= earlier + piece.merges.size { fail :damaged }
    if number <= earlier and @is_undone[number - 1] { fail :damaged }
  }

  @is_undone.grow_by(piece.merges.size, false)
  for number in piece.undone { @is_undone[number - 1] = true }
  @fingerprint = piece.end(earlier)
  @pieces.push(piece)
}
