// Doubles the table in place.
part of slots

// How many slots a growing table moves at a time.
const block_size = 256

// Doubles the table in place, and keeps every link and shortcut. An identifier's new home is about
// twice as far along as its old one, so working back from the end mostly writes to slots that have
// been dealt with already. The few that would land elsewhere wait until the rest have moved.
simd fn Lines.grow(edit self) {
  proved require @is_sound() and @contents.shortcuts.size() < @slots.size
  claim @is_sound() and identical(@contents, old @contents) and @slots.size == 2 * old @slots.size

  var end = @slots.size, waiting = List<Moved>()
  @slots.reserve_exact(end)
  @links.reserve_exact(end)
  @slots.grow_by(end, vacant)
  @links.grow_by(end, 0)

  var block = [Moved {}; block_size], evicted = [Moved {}; block_size]
  while end > 0 {
    // Each identifier is in just one of the table, `block`, `evicted` and `waiting`.
    invariant 0 <= end <= @slots.size and end % line_size == 0
    invariant @matches_contents()
    invariant @is_settled_from(end)
    invariant @is_held(:in_block, block, 0, 0)
    invariant @is_held(:in_evicted, evicted, 0, 0)
    invariant @is_held(:in_waiting, waiting, 0, waiting.size)

    start = max(end - block_size, 0)
    count = @take_block(start, end, edit block)

    // Each takes its home without a branch, and those that it evicts probe afterward.
    var evicted_count = 0
    for i, moved in block[..count] {
      invariant @matches_contents()
      invariant @is_settled_from(start)
      invariant @is_held(:in_block, block, i, count)
      invariant @is_held(:in_evicted, evicted, 0, evicted_count)
      invariant every j in 0..evicted_count { line_of(@home_of(evicted[j].slot.id)) >= start }
      invariant @is_held(:in_waiting, waiting, 0, waiting.size)

      home = @home(moved.slot.id)
      @slots.prefetch(home - 4 * block_size)
      @links.prefetch(home - 4 * block_size)
      if home < start {
        @hold_back(moved, edit waiting)
        continue
      }

      spec before = self
      spec place = evicted_count
      evicted[evicted_count] = Moved { slot: @slots[home], link: @links[home] }
      @spots = proof_only(@spots_with(@slots[home], :in_evicted, evicted_count))
      evicted_count += Int(not @slots[home].is_vacant())
      @put(home, moved)
      proof @matches_after_evicting(before, home, moved, place)
    }

    for i, moved in evicted[..evicted_count] {
      invariant @matches_contents()
      invariant @is_settled_from(start)
      invariant @is_held(:in_block, block, 0, 0)
      invariant @is_held(:in_evicted, evicted, i, evicted_count)
      invariant every j in 0..evicted_count { line_of(@home_of(evicted[j].slot.id)) >= start }
      invariant @is_held(:in_waiting, waiting, 0, waiting.size)

      home = @home(moved.slot.id)
      proof has_vacancy(self)
      at = @vacancy_in_line(home) else @probe(moved.slot.id)
      prove @stops_at(moved.slot.id, at)
      prove @slots[at].is_vacant()
      prove identical(moved, evicted[i]) and @is_filed(moved.slot, moved.link, :in_evicted, i)

      spec before = self

      // A probe that wraps around may have passed slots that are about to be vacated.
      if at < line_start(home) { @hold_back(moved, edit waiting) } else { @put(at, moved) }
      proof @holds_one_fewer(before, :in_evicted, evicted, i, evicted_count)
    }

    end = start
  }

  for i, moved in waiting {
    invariant @matches_contents() and @are_all_reachable()
    invariant @is_held(:in_waiting, waiting, i, waiting.size)
    invariant every _, spot in @spots { spot.holder is :in_table | :in_waiting }

    proof has_vacancy(self)
    at = @probe(moved.slot.id)
    prove @slots[at].is_vacant()
    @put(at, moved)
  }
}

type Moved { slot: Slot = vacant, link: u32 = 0 }

inline fn Lines.put(edit self, at: Position, moved: Moved) {
  @slots[at] = moved.slot
  @links[at] = moved.link
  @spots = proof_only(@spots_with(moved.slot, :in_table, at))
}

inline fn Lines.hold_back(edit self, moved: Moved, edit waiting: List<Moved>) {
  @spots = proof_only(@spots_with(moved.slot, :in_waiting, waiting.size))
  waiting.push(moved)
}

// Empties a range of slots into `block`, and returns how many were in use.
inline fn Lines.take_block(edit self, start: Position, end: Position, edit block: [Moved]) -> Size {
  proved require @matches_contents() and @is_held(:in_block, block, 0, 0)
  proved require start <= end <= @slots.size and end - start <= block.size
  claim @slots.size == old @slots.size
    and block.size == old block.size
    and start <= end <= @slots.size
  claim identical(@contents, old @contents)
  claim @matches_contents() and @is_held(:in_block, block, 0, result)
  claim every at in 0..@slots.size {
    @slots[at] == if start <= at < end { vacant } else { (old @slots)[at] }
  }

  claim every id: u64 {
    identical(@spots.get(id), (old @spots).get(id))
      or (@spots.get(id) is some(now)
        and now.holder is :in_block
        and (old @spots).get(id) is some(was)
        and was.holder is :in_table)
  }

  edit slots = @slots[start..end]
  edit links = @links[start..end]
  var count: Size = 0
  for i, slot in slots {
    invariant every id: u64 {
      if (old @spots).get(id) is some(was)
          and was.holder is :in_table
          and start <= was.at < start + i {
        @spots.get(id) is some(now) and now.holder is :in_block
      } else {
        identical(@spots.get(id), (old @spots).get(id))
      }
    }

    block[count] = Moved { slot, link: links[i] }
    @spots = proof_only(@spots_with(slot, :in_block, count))
    count += Int(not slot.is_vacant())
  }

  slots.fill(vacant)
  links.fill(0)
  for at in start - 2 * block_size..start - block_size by line_size {
    @slots.prefetch(at)
    @links.prefetch(at)
  }

  count
}
