// A union-find forest of the identifiers that an undo's replay has met.
part proofs/forest

import splitmix
import ./history { Work, are_apart }

// Node 0 stands for the whole of the work that wasn't rewound, and so for every identifier that has
// no node of its own.
pub type Node = u32

// Only a root's `live` and `is_alone` mean anything.
type Member { id: u64, live: u64, parent: Node, is_alone: Bool }

pub type Forest {
  nodes: List<Member>,
  pub readonly first: Size,  // It's 1 if the whole work was rewound, and node 0 isn't used.
  pub readonly size: Size,
  by_id: List<Node>,  // An open-addressed table of the nodes.
  places: ProofOnly<SpecMap<u64, Size>>,
  heights: ProofOnly<Heights>,
  pub readonly lives: ProofOnly<List<u64>>,    // Each node's live record.
  pub readonly lone: ProofOnly<SpecSet<u64>>,  // The records that no merge has named yet.
}
  claim @first <= 1 <= @size <= @nodes.size and @lives.size == @size and @size <= 1 << 32
  claim is_index(@nodes, @size, @by_id, @places) and @nodes.size <= @by_id.size
  claim are_trees(@nodes, @first, @lives, @lone)
  claim @heights.rise_along(@nodes, @first, @size)

pub spec fn Forest.node(self, id: u64) -> Int {
  claim 0 <= result < @size

  if @places.get(id) is some(at) { @by_id[at] } else { 0 }
}

pub spec fn Forest.is_root(self, node: Int) -> Bool {
  @first <= node < @size and @nodes[node].parent == node
}

pub spec fn Forest.has_nodes_of(self, other: Forest) -> Bool {
  @first == other.first and @size == other.size and every id: u64 { @node(id) == other.node(id) }
}

pub spec fn Forest.is_like(self, other: Forest) -> Bool {
  @has_nodes_of(other)
    and @lives == other.lives
    and identical(@lone, other.lone)
    and every node in 0..@size { @is_root(node) == other.is_root(node) }
}

// The merges were all of one work, so they introduced at most one more identifier than their count.
// With node 0, that leaves one to spare.
pub fn Forest.new(kept_live: u64, has_kept: Bool, merge_count: Size) -> Forest {
  claim result.first == Int(not has_kept) and result.lives == [kept_live] and result.lone.is_empty()
  claim every id: u64 { result.node(id) == 0 }

  nodes =
    List.filled(merge_count + 3, Member { id: 0, live: kept_live, parent: 0, is_alone: false })
  Forest {
    nodes,
    first: Int(not has_kept),
    size: 1,
    by_id: List.filled(8 * nodes.size, 0),
    places: proof_only(SpecMap()),
    heights: proof_only(Heights { by_node: [0], top: 0 }),
    lives: proof_only([kept_live]),
    lone: proof_only(SpecSet()),
  }
}

// Returns the root of an identifier's work. Whether it's new can't be predicted, so the next node
// is set up for it either way.
pub inline fn Forest.find(edit self, id: u64, is_new: Bool) -> Node {
  proved require if is_new {
    @node(id) == 0 and every node in @first..@size { @lives[node] != id }
  } else {
    @node(id) >= @first
  }

  claim @first == old @first and @size == old @size + Int(is_new)
  claim @lives == if is_new { old @lives + [id] } else { old @lives }
  claim identical(@lone, if is_new { (old @lone).with_key(id) } else { old @lone })
  claim every other: u64 {
    @node(other) == if is_new and other == id { old @size } else { (old self).node(other) }
  }

  claim @is_root(result) and @lives[result] == @lives[@node(id)]
  claim every node in 0..old @size { @is_root(node) == (old self).is_root(node) }

  @nodes[0].id = id  // So a probe also stops at a vacancy.
  proof has_vacancy(@nodes, @size, @by_id, @places)
  at = probe(@nodes, @by_id, id)
  prove if @places.has(id) { @places[id] == at } else { @by_id[at] == 0 }

  @nodes[@size] = Member { id, live: id, parent: Node(@size), is_alone: true }
  node = @by_id[at] | Node(@size * Int(is_new))
  prove node == if is_new { @size } else { @by_id[at] }
  @by_id[at] = node
  @size += Int(is_new)
  @places = proof_only(if is_new { @places.with_entry(id, at) } else { @places })
  @heights = proof_only(
    if is_new { Heights { ..@heights, by_node: @heights.by_node + [0] } } else { @heights }
  )
  @lives = proof_only(if is_new { @lives + [id] } else { @lives })
  @lone = proof_only(if is_new { @lone.with_key(id) } else { @lone })
  @root(node)
}

inline fn home(count: Size, id: u64) -> Int { Int(splitmix.mix(id).mul_high(u64(count))) }

inline fn probe(nodes: [Member], by_id: [Node], id: u64) -> Size {
  proved require nodes.size > 0 and nodes[0].id == id and by_id.has(0)
  claim result < by_id.size and by_id[result] < nodes.size and nodes[by_id[result]].id == id
  claim passes(nodes, by_id, id, result)

  var at = home(by_id.size, id)
  while nodes[by_id[at]].id != id {
    invariant 0 <= at < by_id.size and passes(nodes, by_id, id, at)
    decreases by_id.size - distance(by_id.size, id, at)

    at = if at + 1 == by_id.size { 0 } else { at + 1 }
  }

  at
}

inline fn Forest.root(edit self, start: Node) -> Node {
  proved require @first <= start < @size
  claim @is_like(old self) and @is_root(result) and @lives[result] == @lives[start]

  spec heights = @heights.by_node
  spec top = @heights.top
  var node = @nodes[start].parent
  while @nodes[node].parent != node {
    invariant @is_like(old self) and @first <= node < @size and @lives[node] == @lives[start]
    decreases top - heights[node]

    @nodes[node].parent = @nodes[@nodes[node].parent].parent
    node = @nodes[node].parent
  }

  node
}

pub inline fn Forest.live(self, root: Node) -> u64 {
  proved require @is_root(root)
  claim result == @lives[root]

  @nodes[root].live
}

pub data Joined { root: Node, retired_was_alone: Bool, survivor_was_alone: Bool }

// Joins two works, which may be the same. Then only the survivor counts as having been alone.
pub inline fn Forest.join(edit self, retired: Node, survivor: Node) -> Joined {
  proved require @is_root(retired), @is_root(survivor)

  spec from = (old @lives)[retired]
  spec to = (old @lives)[survivor]

  claim @has_nodes_of(old self) and (retired == survivor) == (from == to)
  claim every node, live in old @lives {
    @lives[node] == if live == from { to } else { live }
  }

  claim identical(@lone, (old @lone).without(from).without(to))
  claim result.root == retired or result.root == survivor
  claim result.survivor_was_alone == (old @lone).has(to)
  claim result.retired_was_alone == (from != to and (old @lone).has(from))

  survivor_was_alone = replace(edit @nodes[survivor].is_alone, false)
  retired_was_alone = replace(edit @nodes[retired].is_alone, false)

  // Hanging a lone node under the other keeps the trees flat.
  root = if survivor_was_alone { retired } else { survivor }
  @nodes[root].live = @nodes[survivor].live
  @nodes[retired].parent = root
  @nodes[survivor].parent = root
  @heights = proof_only(@heights.raising(root))
  @lives = proof_only(@lives.map(live => if live == from { to } else { live }))
  @lone = proof_only(@lone.without(from).without(to))
  Joined { root, retired_was_alone, survivor_was_alone }
}

// Returns a remnant with no merges for each work, and which remnant each node is in.
pub fn Forest.remnants(edit self) -> (List<Work>, List<u32>) {
  claim @is_like(old self) and result.1.size == @size
  claim are_apart(result.0)
  claim every remnant in result.0 {
    remnant.merges.is_empty()
      and remnant.seam is none
      and any node in @first..@size { @lives[node] == remnant.live }
  }

  claim every node in @first..@size {
    result.1[node] < result.0.size and result.0[result.1[node]].live == @lives[node]
  }

  var remnants = List<Work>(), remnant_of = List.filled(@size, u32(0))
  for node in @first..@size {
    invariant every remnant in remnants {
      remnant.merges.is_empty()
        and remnant.seam is none
        and any root in @first..node { @is_root(root) and @lives[root] == remnant.live }
    }

    if @nodes[node].parent != node { continue }
    remnant_of[node] = u32(remnants.size)
    remnants.push(Work { live: @nodes[node].live, merges: [] })
  }

  for node in @first..@size {
    invariant every other in @first..@size {
      if other < node or @is_root(other) {
        remnant_of[other] < remnants.size and remnants[remnant_of[other]].live == @lives[other]
      }
    }

    remnant_of[node] = remnant_of[@root(Node(node))]
  }

  (remnants, remnant_of)
}
