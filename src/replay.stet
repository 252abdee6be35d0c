// Works out what becomes of a work when some of its merges are undone.
//
// Cutting a merge's link isn't enough to undo it. A later merge may have named an alias that the
// cut takes away, or may join the two halves again. So an undo rewinds the work to before that
// merge, and replays the rest. It does that in a small table of its own, since most of the replayed
// merges change no slot.
//
// A work's merges needn't be listed by number. It's enough that each comes after the merges that
// made its two records, since merges of separate works have the same effect in either order.
import ./forest { Forest, Node }
import ./history { History, Number, lookahead }

pub data Piece { live: u64, merges: List<Number>, seam: Seam? = none }

pub spec fn are_apart(pieces: [Piece]) -> Bool {
  every i, a in pieces {
    every j, b in pieces { i == j or a.live != b.live }
  }
}

// Where a merge put one work's list after another's, and what their live records were. While that
// merge is still the last, undoing it needs no replay.
pub data Seam { number: Number, at: Size, first: u64, second: u64 }

// Returns the works that are left once a work's `undone_count` undone merges are taken out. It
// updates the other merges, and calls `relink` for each that now retires a different record.
pub fn split(
  edit history: History,
  take work: Piece,
  undone_count: Size,
  relink: fn(u64, Number),
) -> List<Piece> {
  if work.seam is some(seam)
      and undone_count == 1
      and history.is_undone(seam.number)
      and work.merges.last() == seam.number {
    work.merges.pop()
    second = Piece { live: seam.second, merges: work.merges.split_off(seam.at) }
    return [Piece { live: seam.first, merges: take work.merges }, second]
  }

  (kept_count, kept_live) = rewind(history, work, undone_count)
  var kept = take work.merges
  rewound = kept.split_off(kept_count)
  var forest = Forest(kept_live, kept_count > 0, rewound.size)
  var joined = List.filled(rewound.size, Node(0))
  for i, number in rewound {
    edit entry = history.entry(number)
    survivor = forest.find(entry.into, entry.introduces_into)
    retired = forest.find(entry.duplicate, entry.introduces_duplicate)
    if entry.status.is_undone { continue }

    id = forest.live(retired)
    if retired != survivor and (entry.status is :redundant or entry.retired != id) {
      relink(id, number)
    }

    entry.retired = id
    entry.status = if retired == survivor { :redundant } else { :effective }
    join = forest.join(retired, survivor)
    entry.introduces_into = join.survivor_was_alone
    entry.introduces_duplicate = join.retired_was_alone
    joined[i] = join.root
  }

  var (pieces, piece_of) = forest.pieces()
  if kept_count > 0 { pieces[piece_of[0]].merges = kept }
  for i, number in rewound {
    if history.is_undone(number) { continue }
    pieces[piece_of[joined[i]]].merges.push(number)
  }

  pieces
}

// Returns how many of a work's first merges can stay as they are, and the live record that they
// lead to. Those are all of one work, so a later merge that names an identifier which no later
// merge introduced must mean that work.
fn rewind(history: History, work: Piece, undone_count: Size) -> (Size, u64) {
  // `live` is the exclusive or of the live records of all the works that have merges.
  var count = work.merges.size, to_find = undone_count, work_count = 1, live = work.live
  while to_find > 0 or work_count > 1 {
    count -= 1
    if work.merges.get(count - lookahead) is some(earlier) { history.prefetch(earlier) }
    entry = history.entry(work.merges[count])
    to_find -= Int(entry.status.is_undone)
    work_count += Int(entry.status.retires)
    work_count -= Int(entry.introduces_duplicate) + Int(entry.introduces_into)
    live ^= if entry.status.retires { entry.retired } else { 0 }
    live ^= if entry.introduces_duplicate { entry.duplicate } else { 0 }
    live ^= if entry.introduces_into { entry.into } else { 0 }
  }

  (count, live)
}
