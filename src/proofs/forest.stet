// What the forest's arrays have to agree with.
part of forest

spec fn home_among(count: Size, id: u64) -> Int {
  opaque

  claim 0 <= result <= max(count - 1, 0)

  splitmix.mix(id).mul_high(u64(count))
}

// How many places a probe for the identifier tries before `at`.
spec fn distance(count: Size, id: u64, at: Int) -> Int {
  at - home_among(count, id) + if at < home_among(count, id) { count } else { 0 }
}

spec fn passes(nodes: [Member], by_id: [Node], id: u64, at: Int) -> Bool {
  every other, node in by_id {
    if distance(by_id.size, id, other) < distance(by_id.size, id, at) {
      node < nodes.size and nodes[node].id != id
    }
  }
}

spec fn is_reachable(by_id: [Node], id: u64, at: Int) -> Bool {
  every other, node in by_id {
    distance(by_id.size, id, other) >= distance(by_id.size, id, at) or node != 0
  }
}

spec fn is_index(nodes: [Member], size: Int, by_id: [Node], places: SpecMap<u64, Size>) -> Bool {
  size <= nodes.size
    and (every at, node in by_id {
      node < size and (node == 0 or places.get(nodes[node].id) == at)
    })
    and every id, at in places {
      at < by_id.size
        and by_id[at] != 0
        and nodes[by_id[at]].id == id
        and is_reachable(by_id, id, at)
    }
}

// No node is in two places, and there are more places than nodes.
proof fn has_vacancy(nodes: [Member], size: Int, by_id: [Node], places: SpecMap<u64, Size>) {
  require is_index(nodes, size, by_id, places), 1 <= size <= by_id.size
  claim by_id.has(0)

  if not by_id.has(0) { pigeonhole_in_range(by_id, node => Int(node), 1, size) }
}

// A node has its parent's live record, and no two roots have the same one.
spec fn are_trees(nodes: [Member], first: Size, lives: [u64], lone: SpecSet<u64>) -> Bool {
  lives.size <= nodes.size
    and (every node in first..lives.size {
      first <= nodes[node].parent < lives.size
        and lives[nodes[node].parent] == lives[node]
        and (nodes[node].parent != node
          or (nodes[node].live == lives[node] and nodes[node].is_alone == lone.has(lives[node])))
    })
    and every a in first..lives.size {
      every b in first..lives.size {
        if nodes[a].parent == a and nodes[b].parent == b and a != b { lives[a] != lives[b] }
      }
    }
}

// A parent is higher than its child, so parents never loop. None is above `top`.
spec data Heights { by_node: List<Int>, top: Int }

spec fn Heights.rise_along(self, nodes: [Member], first: Size, size: Size) -> Bool {
  @by_node.size == size <= nodes.size and @top >= 0 and every node in first..size {
    parent = nodes[node].parent
    @by_node[node] <= @top
      and parent < size
      and (parent == node or @by_node[parent] > @by_node[node])
  }
}

spec fn Heights.raising(self, root: Node) -> Heights {
  require root < @by_node.size

  Heights { by_node: @by_node.with_item_at(root, @top + 1), top: @top + 1 }
}
