// A save and its updates, read before any of their changes are made. That way it's known from the
// start which merges end up undone.
import ./changes { Changes, Listed }
import ./encoding { Fault, Kind }
import ./history { Number }
import ./point { Point }

pub type Sequence {
  pub readonly pieces: List<Changes> = [],
  pub readonly end: Point = Point {},       // Where the next piece has to start.
  pub readonly is_undone: List<Bool> = [],  // It has an item for each of their merges.
}
  claim every piece in @pieces { piece.name_lower_first() }
  claim @end.counts(joined(@pieces))
  claim @is_undone.size == joined(@pieces).merges.size
  claim every number: Number {
    joined(@pieces).undone.has(number)
      == (1 <= number <= @is_undone.size and @is_undone[number - 1])
  }

pub spec fn joined(pieces: [Changes]) -> Listed {
  decreases pieces.size

  last = pieces.last() else return Listed { added: [], merges: [], undone: [], declared: [] }
  joined(pieces[..pieces.size - 1]).then(last.listed())
}

pub proof fn joins_one_more(pieces: [Changes], at: Int) {
  require 0 <= at < pieces.size
  decreases pieces.size
  claim joined(pieces[..at + 1]) == joined(pieces[..at]).then(pieces[at].listed())
  claim joined(pieces[..at + 1]).merges.size <= joined(pieces).merges.size

  if at + 1 < pieces.size { joins_one_more(pieces[..pieces.size - 1], at) }
}

pub fn Sequence.new() -> Sequence { Sequence {} }

// Reads the next piece. If that's refused, nothing changes.
pub fn Sequence.read(edit self, kind: Kind, bytes: [u8]) fails Fault {
  claim if fails { identical(self, old self) }
  claim if succeeds { encoding.may_follow(bytes, joined(old @pieces)) }
  claim if succeeds {
    joined(@pieces) == joined(old @pieces).then(encoding.listed_in(bytes))
  }

  piece = encoding.decode(kind, @end, bytes)
  earlier = @is_undone.size
  for number in piece.undone {
    if not 1 <= number <= earlier + piece.merges.size { fail :damaged }
    if number <= earlier and @is_undone[number - 1] { fail :damaged }
  }

  @is_undone.grow_by(piece.merges.size, false)
  for i, number in piece.undone {
    invariant every other: Number {
      (joined(@pieces).undone.has(other) or piece.undone[..i].has(other))
        == (1 <= other <= @is_undone.size and @is_undone[other - 1])
    }

    @is_undone[number - 1] = true
  }

  @end = @end.after(piece)
  @pieces.push(piece)
}
