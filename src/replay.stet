// Works out what becomes of a work when some of its merges are undone.
//
// Cutting a merge's link isn't enough to undo it. A later merge may have named an alias that the
// cut takes away, or may join the two halves again. So an undo rewinds the work to before that
// merge, and replays the rest. It does that in a small table of its own, since most of the replayed
// merges change no slot.
//
// A work's merges needn't be listed by number. It's enough that each comes after the merges that
// made its two records, since merges of separate works have the same effect in either order.
import splitmix
import ./history { History, Number, lookahead }

pub data Piece { live: u64, merges: List<Number> }

// Returns the works that are left once a work's `undone_count` undone merges are taken out. It
// updates the other merges, and calls `relink` for each that now retires a different record.
pub fn split(
  edit history: History,
  take work: Piece,
  undone_count: Size,
  relink: fn(u64, Number),
) -> List<Piece> {
  (kept_count, kept_live) = rewind(history, work, undone_count)
  var kept = Piece { live: kept_live, merges: take work.merges }
  rewound = kept.merges.split_off(kept_count)
  var records = Records(kept_live, rewound.size), replayed = List<(Number, Node)>()
  replayed.reserve(rewound.size)
  for number in rewound {
    edit entry = history.entry(number)
    survivor = records.live(entry.into, entry.introduces_into)
    retired = records.live(entry.duplicate, entry.introduces_duplicate)
    if entry.status.is_undone { continue }

    id = records.nodes[retired].id
    if retired != survivor and (entry.status is :redundant or entry.retired != id) {
      relink(id, number)
    }

    entry.retired = id
    entry.status = if retired == survivor { :redundant } else { :effective }
    entry.introduces_into = replace(edit records.nodes[survivor].is_alone, false)
    entry.introduces_duplicate = replace(edit records.nodes[retired].is_alone, false)
    records.nodes[retired].parent = survivor
    replayed.push((number, survivor))
  }

  records.into_pieces(kept, replayed)
}

// Returns how many of a work's first merges can stay as they are, and the live record that they
// lead to. Those are all of one work, so a later merge that names an identifier which no later
// merge introduced must mean that work.
fn rewind(history: History, work: Piece, undone_count: Size) -> (Size, u64) {
  // `live` is the exclusive or of the live records of all the works that have merges.
  var count = work.merges.size, to_find = undone_count, work_count = 1, live = work.live
  while to_find > 0 or work_count > 1 {
    count -= 1
    if work.merges.get(count - lookahead) is some(earlier) { history.prefetch(earlier) }
    entry = history.entry(work.merges[count])
    to_find -= Int(entry.status.is_undone)
    work_count += Int(entry.status.retires)
    work_count -= Int(entry.introduces_duplicate) + Int(entry.introduces_into)
    live ^= if entry.status.retires { entry.retired } else { 0 }
    live ^= if entry.introduces_duplicate { entry.duplicate } else { 0 }
    live ^= if entry.introduces_into { entry.into } else { 0 }
  }

  (count, live)
}

// Node 0 stands for the whole of the work that wasn't rewound.
type Node = u32

type Record { id: u64, parent: Node, is_alone: Bool }

// A union-find forest of the identifiers that the rewound merges introduced. `by_id` is an
// open-addressed table of their nodes.
type Records { nodes: List<Record>, by_id: List<Node> }

fn Records.new(kept_live: u64, merge_count: Size) -> Records {
  var nodes: List<Record> = []
  nodes.reserve(merge_count + 2)
  nodes.push(Record { id: kept_live, parent: 0, is_alone: false })
  Records { nodes, by_id: List.filled(4 * merge_count + 4, 0) }
}

// Returns the node of an identifier's live record.
inline fn Records.live(edit self, id: u64, is_new: Bool) -> Node {
  var at = Int(splitmix.mix(id).mul_high(u64(@by_id.size)))
  while @by_id[at] != 0 and @nodes[@by_id[at]].id != id {
    at = if at + 1 == @by_id.size { 0 } else { at + 1 }
  }

  if not is_new { return @root(@by_id[at]) }
  node = Node(@nodes.size)
  @by_id[at] = node
  @nodes.push(Record { id, parent: node, is_alone: true })
  node
}

inline fn Records.root(edit self, start: Node) -> Node {
  var node = @nodes[start].parent
  while @nodes[node].parent != node {
    @nodes[node].parent = @nodes[@nodes[node].parent].parent
    node = @nodes[node].parent
  }

  @nodes[start].parent = node
  node
}

// Deals the replayed merges out to the works that they now belong to.
fn Records.into_pieces(edit self, take kept: Piece, replayed: [(Number, Node)]) -> List<Piece> {
  var pieces = List<Piece>(), piece_of = List.filled(@nodes.size, u32(0))
  for node, record in @nodes {
    if record.parent != node or (node == 0 and kept.merges.is_empty()) { continue }
    piece_of[node] = u32(pieces.size)
    pieces.push(Piece { live: record.id, merges: [] })
  }

  if not kept.merges.is_empty() { pieces[piece_of[@root(0)]].merges = take kept.merges }
  for (number, survivor) in replayed { pieces[piece_of[@root(survivor)]].merges.push(number) }
  pieces
}
