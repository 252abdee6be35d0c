// Doubles the table in place.
part of slots

// How many slots a growing table moves at a time.
const block_size = 256

// Doubles the table in place, and keeps every link and shortcut. An identifier's new home is about
// twice as far along as its old one, so working back from the end mostly writes to slots that have
// been dealt with already. The few that would land elsewhere wait until the rest have moved.
simd fn Lines.grow(edit self) {
  var end = @slots.size, waiting = List<Moved>()
  @slots.reserve_exact(end)
  @links.reserve_exact(end)
  @slots.grow_by(end, vacant)
  @links.grow_by(end, 0)

  var block = [Moved {}; block_size], evicted = [Moved {}; block_size]
  while end > 0 {
    start = max(end - block_size, 0)
    count = @take_block(start, end, edit block)

    // Each takes its home without a branch, and those that it evicts probe afterward.
    var evicted_count = 0
    for moved in block[..count] {
      home = @home(moved.slot.id)
      @slots.prefetch(home - 4 * block_size)
      @links.prefetch(home - 4 * block_size)
      if home < start {
        waiting.push(moved)
        continue
      }

      evicted[evicted_count] = Moved { slot: @slots[home], link: @links[home] }
      evicted_count += Int(not @slots[home].is_vacant())
      @put(home, moved)
    }

    for moved in evicted[..evicted_count] {
      home = @home(moved.slot.id)
      at = @vacancy_in_line(home) else @probe(moved.slot.id)

      // A probe that wraps around may have passed slots that are about to be vacated.
      if at < line_start(home) { waiting.push(moved) } else { @put(at, moved) }
    }

    end = start
  }

  for moved in waiting { @put(@probe(moved.slot.id), moved) }
}

type Moved { slot: Slot = vacant, link: u32 = 0 }

inline fn Lines.put(edit self, at: Position, moved: Moved) {
  @slots[at] = moved.slot
  @links[at] = moved.link
}

// Empties a range of slots into `block`, and returns how many were in use.
inline fn Lines.take_block(edit self, start: Position, end: Position, edit block: [Moved]) -> Size {
  edit slots = @slots[start..end]
  edit links = @links[start..end]
  var count: Size = 0
  for i, slot in slots {
    block[count] = Moved { slot, link: links[i] }
    count += Int(not slot.is_vacant())
  }

  slots.fill(vacant)
  links.fill(0)
  for at in start - 2 * block_size..start - block_size by line_size {
    @slots.prefetch(at)
    @links.prefetch(at)
  }

  count
}
