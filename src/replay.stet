// Works out what becomes of a work when some of its merges are undone.
//
// Cutting a merge's link isn't enough to undo it. A later merge may have named an alias that the
// cut takes away, or may join the two halves again. So an undo rewinds the work to before that
// merge, and replays the rest. It does that in a small table of its own, since most of the replayed
// merges change no slot.
//
// A work's merges needn't be listed by number. It's enough that each comes after the merges that
// made its two records, since merges of separate works have the same effect in either order.
import splitmix
import ./history { History, Number, lookahead }

pub data Piece { live: u64, merges: List<Number>, seam: Seam? = none }

// Where a merge put one work's list after another's, and what their live records were. While that
// merge is still the last, undoing it needs no replay.
pub data Seam { number: Number, at: Size, first: u64, second: u64 }

// Returns the works that are left once a work's `undone_count` undone merges are taken out. It
// updates the other merges, and calls `relink` for each that now retires a different record.
pub fn split(
  edit history: History,
  take work: Piece,
  undone_count: Size,
  relink: fn(u64, Number),
) -> List<Piece> {
  if work.seam is some(seam)
      and undone_count == 1
      and history.is_undone(seam.number)
      and work.merges.last() == seam.number {
    work.merges.pop()
    second = Piece { live: seam.second, merges: work.merges.split_off(seam.at) }
    return [Piece { live: seam.first, merges: take work.merges }, second]
  }

  (kept_count, kept_live) = rewind(history, work, undone_count)
  var kept = Piece { live: kept_live, merges: take work.merges }
  rewound = kept.merges.split_off(kept_count)
  var forest = Forest(kept_live, rewound.size), joined = List.filled(rewound.size, Node(0))
  for i, number in rewound {
    edit entry = history.entry(number)
    survivor = forest.find(entry.into, entry.introduces_into)
    retired = forest.find(entry.duplicate, entry.introduces_duplicate)
    if entry.status.is_undone { continue }

    id = forest.nodes[retired].live
    if retired != survivor and (entry.status is :redundant or entry.retired != id) {
      relink(id, number)
    }

    entry.retired = id
    entry.status = if retired == survivor { :redundant } else { :effective }
    entry.introduces_into = replace(edit forest.nodes[survivor].is_alone, false)
    entry.introduces_duplicate = replace(edit forest.nodes[retired].is_alone, false)

    // Hanging a lone node under the other keeps the trees flat.
    root = if entry.introduces_into { retired } else { survivor }
    forest.nodes[root].live = forest.nodes[survivor].live
    forest.nodes[retired].parent = root
    forest.nodes[survivor].parent = root
    joined[i] = root
  }

  var (pieces, piece_of) = forest.pieces(kept)
  for i, number in rewound {
    if history.is_undone(number) { continue }
    pieces[piece_of[joined[i]]].merges.push(number)
  }

  pieces
}

// Returns how many of a work's first merges can stay as they are, and the live record that they
// lead to. Those are all of one work, so a later merge that names an identifier which no later
// merge introduced must mean that work.
fn rewind(history: History, work: Piece, undone_count: Size) -> (Size, u64) {
  // `live` is the exclusive or of the live records of all the works that have merges.
  var count = work.merges.size, to_find = undone_count, work_count = 1, live = work.live
  while to_find > 0 or work_count > 1 {
    count -= 1
    if work.merges.get(count - lookahead) is some(earlier) { history.prefetch(earlier) }
    entry = history.entry(work.merges[count])
    to_find -= Int(entry.status.is_undone)
    work_count += Int(entry.status.retires)
    work_count -= Int(entry.introduces_duplicate) + Int(entry.introduces_into)
    live ^= if entry.status.retires { entry.retired } else { 0 }
    live ^= if entry.introduces_duplicate { entry.duplicate } else { 0 }
    live ^= if entry.introduces_into { entry.into } else { 0 }
  }

  (count, live)
}

// Node 0 stands for the whole of the work that wasn't rewound.
type Node = u32

// Only a root's `live` means anything.
type Member { id: u64, live: u64, parent: Node, is_alone: Bool }

// A union-find forest of the identifiers that the rewound merges introduced. `by_id` is an
// open-addressed table of their nodes.
type Forest { nodes: List<Member>, size: Size, by_id: List<Node> }

// The merges were all of one work, so they introduced at most one more identifier than their count.
// With node 0, that leaves one to spare.
fn Forest.new(kept_live: u64, merge_count: Size) -> Forest {
  nodes =
    List.filled(merge_count + 3, Member { id: 0, live: kept_live, parent: 0, is_alone: false })
  Forest { nodes, size: 1, by_id: List.filled(8 * nodes.size, 0) }
}

// Returns the root of an identifier's work. Whether it's new can't be predicted, so the next node
// is set up for it either way.
inline fn Forest.find(edit self, id: u64, is_new: Bool) -> Node {
  var at = Int(splitmix.mix(id).mul_high(u64(@by_id.size)))
  @nodes[0].id = id  // So a probe also stops at a vacancy.
  while @nodes[@by_id[at]].id != id {
    at = if at + 1 == @by_id.size { 0 } else { at + 1 }
  }

  @nodes[@size] = Member { id, live: id, parent: Node(@size), is_alone: true }
  node = @by_id[at] | Node(@size * Int(is_new))
  @by_id[at] = node
  @size += Int(is_new)
  @root(node)
}

inline fn Forest.root(edit self, start: Node) -> Node {
  var node = @nodes[start].parent
  while @nodes[node].parent != node {
    @nodes[node].parent = @nodes[@nodes[node].parent].parent
    node = @nodes[node].parent
  }

  node
}

// Returns a piece for each work, with only the merges that were kept, and which piece each node is
// in.
fn Forest.pieces(edit self, take kept: Piece) -> (List<Piece>, List<u32>) {
  var pieces = List<Piece>(), piece_of = List.filled(@size, u32(0))
  for node in Int(kept.merges.is_empty())..@size {
    if @nodes[node].parent != node { continue }
    piece_of[node] = u32(pieces.size)
    pieces.push(Piece { live: @nodes[node].live, merges: [] })
  }

  for node in 0..@size { piece_of[node] = piece_of[@root(Node(node))] }
  if not kept.merges.is_empty() { pieces[piece_of[0]].merges = take kept.merges }
  (pieces, piece_of)
}
