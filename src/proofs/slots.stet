// What ties the slots to the contents that they stand for.
part of slots

// An identifier is in the table, except while that grows.
type Holder = in_table | in_block | in_evicted | in_waiting
type Spot { holder: Holder, at: Size }

spec fn home_among(count: Size, id: u64) -> Int {
  opaque

  claim if count > 0 { 0 <= result < count }

  hash(id).mul_high(u64(count))
}

spec fn line_of(at: Int) -> Int { at - at % line_size }

// How many slots a probe from `home` tries before `at`.
spec fn rank(count: Int, home: Int, at: Int) -> Int {
  line_of(at) - line_of(home) + (if at < line_of(home) { count } else { 0 }) + turn_of(home, at)
}

spec fn turn_of(home: Int, at: Int) -> Int {
  opaque

  claim 0 <= result < line_size
  claim if home >= 0 and at >= 0 { (result == 0) == (home % line_size == at % line_size) }

  ((home % line_size) ^ (at % line_size)) & 3
}

proof fn turn_in_line(home: Int, first: Size, turn: Int) {
  require 0 <= turn < line_size, home >= 0, first % line_size == home % line_size
  claim first ^ turn >= 0 and line_of(first ^ turn) == line_of(first)
  claim turn_of(home, first ^ turn) == turn
}

proof fn turns_differ(home: Int, a: Int, b: Int) {
  about turn_of(home, a), turn_of(home, b)

  require home >= 0, a >= 0, b >= 0

  claim (turn_of(home, a) == turn_of(home, b)) == (a % line_size == b % line_size)
}

proof fn lowest_bit(bits: u32) {
  require 0 < bits < 16
  claim bits.trailing_zeros() < line_size and (bits >> bits.trailing_zeros()) & 1 == 1
  claim every turn in 0..line_size { turn >= bits.trailing_zeros() or (bits >> turn) & 1 == 0 }
}

spec fn Lines.home_of(self, id: u64) -> Int { home_among(@slots.size, id) }
spec fn Lines.rank_of(self, id: u64, at: Int) -> Int { rank(@slots.size, @home_of(id), at) }

// A probe for the identifier finds only others in the slots that it tries first.
spec fn Lines.passes(self, id: u64, count: Int) -> Bool {
  every at in 0..@slots.size {
    if @rank_of(id, at) < count { @slots[at].id != id and not @slots[at].is_vacant() }
  }
}

spec fn Lines.stops_at(self, id: u64, at: Int) -> Bool {
  0 <= at < @slots.size
    and (@slots[at].id == id or @slots[at].is_vacant())
    and @passes(id, @rank_of(id, at))
}

// No vacancy comes between an identifier's home and its slot.
spec fn Lines.is_reachable(self, at: Int) -> Bool {
  require 0 <= at < @slots.size

  id = @slots[at].id
  every other in 0..@slots.size {
    if @rank_of(id, other) < @rank_of(id, at) { not @slots[other].is_vacant() }
  }
}

spec fn Lines.is_filed(self, slot: Slot, link: u32, holder: Holder, at: Int) -> Bool {
  not slot.is_vacant()
    and @contents.shortcuts.get(slot.id) == slot.shortcut
    and @contents.link(slot.id) == link
    and @spots.get(slot.id) is some(spot)
    and spot.holder == holder
    and spot.at == at
}

// The slots in use have just the identifiers that are said to be in the table, each once.
spec fn Lines.matches_contents(self) -> Bool {
  @links.size == @slots.size
    and @slots.size % line_size == 0
    and (every id: u64 { @spots.has(id) == @contents.has(id) })
    and (every id: u64 { @contents.has(id) or @contents.link(id) == 0 })
    and (every at in 0..@slots.size {
      if @slots[at].is_vacant() {
        @slots[at].id == 0 and @links[at] == 0
      } else {
        @is_filed(@slots[at], @links[at], :in_table, at)
      }
    })
    and every id, spot in @spots {
      if spot.holder is :in_table {
        spot.at < @slots.size and @slots[spot.at].id == id and not @slots[spot.at].is_vacant()
      }
    }
}

spec fn Lines.are_all_reachable(self) -> Bool {
  every at in 0..@slots.size { @slots[at].is_vacant() or @is_reachable(at) }
}

spec fn Lines.is_sound(self) -> Bool {
  opaque

  @matches_contents()
    and @are_all_reachable()
    and every _, spot in @spots { spot.holder is :in_table }
}

proof fn has_vacancy(lines: Lines) {
  require lines.matches_contents(), lines.contents.shortcuts.size() < lines.slots.size
  claim any at in 0..lines.slots.size { lines.slots[at].is_vacant() }

  if every at in 0..lines.slots.size { not lines.slots[at].is_vacant() } {
    pigeonhole(lines.slots, slot => slot.id, lines.contents.shortcuts.keys())
  }
}

proof fn probe_finds(lines: Lines, id: u64, at: Int) {
  require lines.is_sound(), lines.stops_at(id, at)
  claim lines.contents.has(id) == not lines.slots[at].is_vacant()

  if lines.spots.get(id) is some(spot) {
    prove lines.is_reachable(spot.at)
    prove lines.rank_of(id, spot.at) >= lines.rank_of(id, at)
  }
}

// These items are just the ones that are said to be with that holder.
spec fn Lines.is_held(self, holder: Holder, items: [Moved], from: Int, to: Int) -> Bool {
  0 <= from <= to <= items.size
    and (every i in from..to { @is_filed(items[i].slot, items[i].link, holder, i) })
    and every id, spot in @spots {
      if spot.holder == holder { from <= spot.at < to and items[spot.at].slot.id == id }
    }
}

// The next two spare `grow` a long search, which a program that imports this would have to repeat.
proof fn Lines.holds_one_fewer(
  self,
  before: Lines,
  holder: Holder,
  items: [Moved],
  from: Int,
  to: Int,
) {
  require before.is_held(holder, items, from, to), from < to, identical(@contents, before.contents)
  require every id: u64 {
    if id == items[from].slot.id {
      @spots.get(id) is some(spot) and spot.holder != holder
    } else {
      identical(@spots.get(id), before.spots.get(id))
    }
  }

  claim @is_held(holder, items, from + 1, to)
}

proof fn Lines.matches_after_evicting(
  self,
  before: Lines,
  at: Position,
  moved: Moved,
  place: Size,
) {
  require before.matches_contents(), at < before.slots.size, identical(@contents, before.contents)
  require before.spots.get(moved.slot.id) is some(spot)
    and before.is_filed(moved.slot, moved.link, :in_block, spot.at)
  require @slots == before.slots.with_item_at(at, moved.slot)
  require @links == before.links.with_item_at(at, moved.link)
  require identical(
    @spots,
    before.spots_with(before.slots[at], :in_evicted, place)
      .with_entry(moved.slot.id, Spot { holder: :in_table, at }),
  )

  claim @matches_contents()
}

// The slots from `floor` on can be found in the grown table, whatever becomes of those below.
spec fn Lines.is_settled_from(self, floor: Size) -> Bool {
  every at in floor..@slots.size {
    @slots[at].is_vacant()
      or (floor <= line_of(@home_of(@slots[at].id)) <= at and @is_reachable(at))
  }
}

spec fn Lines.spots_with(self, slot: Slot, holder: Holder, at: Size) -> SpecMap<u64, Spot> {
  if slot.is_vacant() { @spots } else { @spots.with_entry(slot.id, Spot { holder, at }) }
}
