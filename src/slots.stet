// The flat table: identifiers in open-addressed slots. Nothing is ever removed, so there are no
// tombstones.
//
// A lookup mostly waits for memory, and the processor only overlaps several of those waits if each
// takes few instructions. So most identifiers are in the first slot that's tried, and most of the
// rest are in the same cache line. Only when that line is full does a probe go on to the next.
part growing, proofs/slots

// A slot's place in the table. It changes when the table grows.
pub type Position = Size

// An undo numbers a work's identifiers in 32 bits.
pub const max_capacity = 2_863_311_528

pub type Capacity = Int where 0 <= it <= max_capacity

// Either the identifier of a live record, or a stamp that stands for one. Stamps take the values
// just below 2^63, so a record whose own identifier is among those always goes by a stamp.
pub type Shortcut = distinct u64

pub const max_stamps = 1 << 40
const first_stamp: Int = Int.max_value() - max_stamps

pub inline fn Shortcut.is_direct(self) -> Bool { Int.wrap(u64(self)) < first_stamp }
pub fn Shortcut.stamp(self) -> Int { Int.wrap(u64(self)) -% first_stamp }

pub fn stamped(stamp: Size) -> Shortcut {
  if stamp >= max_stamps { panic("memory runs out long before stamps do") }
  Shortcut(u64(first_stamp + stamp))
}

// The half of a slot that a lookup needs.
type Slot { id: u64, shortcut: Shortcut }

// This is neither direct nor a stamp that's in use, so no identifier has to be reserved.
const nowhere = Shortcut(u64(Int.max_value()))
const vacant = Slot { id: 0, shortcut: nowhere }

pub spec fn Shortcut.is_usable(self) -> Bool { self != nowhere }
inline fn Slot.is_vacant(self) -> Bool { @shortcut == nowhere }

const line_size = 4

// What the table holds, wherever it has put it.
pub spec data Contents { shortcuts: SpecMap<u64, Shortcut>, links: SpecMap<u64, u32> }

pub spec fn Contents.has(self, id: u64) -> Bool { @shortcuts.has(id) }
pub spec fn Contents.link(self, id: u64) -> u32 { @links.get(id) else 0 }

pub spec fn Contents.with_shortcut(self, id: u64, shortcut: Shortcut) -> Contents {
  Contents { shortcuts: @shortcuts.with_entry(id, shortcut), links: @links }
}

pub spec fn Contents.with_link(self, id: u64, link: u32) -> Contents {
  Contents { shortcuts: @shortcuts, links: @links.with_entry(id, link) }
}

// `links` has each slot's other half, which is the number of a merge, or 0.
type Lines {
  slots: List<Slot>,
  links: List<u32>,
  contents: ProofOnly<Contents>,
  spots: ProofOnly<SpecMap<u64, Spot>>,
} where slots.size > 0

pub type Slots { lines: Lines, room: Size, pub readonly size: Size }
  claim @lines.is_sound()
  claim @size == @contents().shortcuts.size()
  claim @size <= @room == room_in(@lines.slots.size)

pub spec fn Slots.contents(self) -> Contents { @lines.contents }

pub spec fn Slots.is_at(self, id: u64, at: Position) -> Bool {
  claim if result {
    at < @lines.slots.size == @lines.links.size and not @lines.slots[at].is_vacant()
  }

  @lines.spots.get(id) is some(spot) and spot.at == at
}

pub spec fn Slots.has_places_of(self, other: Slots) -> Bool {
  identical(@lines.spots, other.lines.spots) and @size == other.size
}

pub fn Slots.new(capacity: Capacity) -> Slots {
  claim result.contents().shortcuts.is_empty() and result.contents().links.is_empty()

  count = max((2 * capacity).round_up(line_size), 6 * line_size)
  lines = Lines {
    slots: List.filled(count, vacant),
    links: List.filled(count, 0),
    contents: proof_only(Contents { shortcuts: SpecMap(), links: SpecMap() }),
    spots: proof_only(SpecMap()),
  }

  Slots { lines, room: room_in(count), size: 0 }
}

// At least half of the slots stay vacant, so a probe is short and always ends.
fn room_in(count: Size) -> Size { count / 2 }

// The hashes that we tried with fewer steps crowded some strides of identifiers together.
inline fn hash(id: u64) -> u64 {
  folded = (id *% 0xd6e8_feb8_6659_fd93) ^ id.mul_high(0xd6e8_feb8_6659_fd93)
  folded *% 0x9e37_79b9_7f4a_7c15
}

// Returns the first slot to try.
inline fn Lines.home(self, id: u64) -> Position {
  claim result == @home_of(id)

  Position(hash(id).mul_high(u64(@slots.size)))
}

inline fn line_start(at: Position) -> Position {
  claim result == line_of(at)

  at & ~(line_size - 1)
}

pub proof fn Slots.has_usable_shortcut(self, id: u64) {
  claim @contents().shortcuts.get(id) != nowhere
}

pub proof fn Slots.unknown_has_no_link(self, id: u64) {
  claim @contents().has(id) or @contents().link(id) == 0
}

pub proof fn Slots.has_size_of(self, other: Slots) {
  require every id: u64 { @contents().has(id) == other.contents().has(id) }
  claim @size == other.size
}

// Returns an identifier's live record, if it's in its home line with a direct shortcut.
pub inline fn Slots.record_nearby(self, id: u64) -> u64? {
  claim if result is some(live) {
    @contents().shortcuts.get(id) == Shortcut(live) and Shortcut(live).is_direct()
  }

  home = @lines.home(id)
  slot = @lines.slots[home]
  if slot.id == id and slot.shortcut.is_direct() { return u64(slot.shortcut) }
  shortcut = @lines.shortcut_in_line(line_start(home), id)
  if shortcut.is_direct() { u64(shortcut) } else { none }
}

// Returns an identifier's shortcut if it's in this line, or else `nowhere`. Which slot has it can't
// be predicted, so that's found without a branch, and 0 may be missed for a vacant slot.
inline fn Lines.shortcut_in_line(self, start: Position, id: u64) -> Shortcut {
  claim start + line_size <= @slots.size
  claim if result != nowhere {
    any at in start..start + line_size { @slots[at].id == id and @slots[at].shortcut == result }
  }

  claim if result == nowhere and any at in start..start + line_size { @slots[at].id == id } {
    any at in start..start + line_size { @slots[at].id == id and @slots[at].is_vacant() }
  }

  line = @slots[start..start + line_size]
  var found = nowhere
  for lane in 0..line_size {
    slot = line[lane]
    found = if slot.id == id { slot.shortcut } else { found }
  }

  found
}

// How far ahead a batch of lookups starts loading their lines.
const lookahead = 32
pub const batch_size = 1024

// Finds each identifier's shortcut as `shortcut_in_line` does. It lists the indexes of those that
// aren't direct in `others`, and returns how many there are.
pub simd fn Slots.shortcuts_nearby(
  self,
  ids: [u64],
  edit shortcuts: [u64?],
  edit others: [u16],
) -> Size {
  require ids.size <= batch_size, shortcuts.size == ids.size, others.size >= ids.size
  claim shortcuts.size == ids.size and result <= ids.size and others.size == old others.size
  claim @has_sorted_out(ids, shortcuts, others[..result])
  claim every other in others[..result] { other < ids.size }

  var starts = [Position(0); batch_size + lookahead], count: Size = 0
  for i, id in ids { starts[i] = line_start(@lines.home(id)) }
  for start in starts[..lookahead] { @lines.slots.prefetch(start) }
  for i, id in ids {
    invariant count <= i and @has_sorted_out(ids[..i], shortcuts[..i], others[..count])

    @lines.slots.prefetch(starts[i + lookahead])
    shortcut = @lines.shortcut_in_line(starts[i], id)
    shortcuts[i] = u64(shortcut)
    others[count] = u16(i)
    count += Int(not shortcut.is_direct())
  }

  count
}

// Each identifier is either listed in `others`, or has its direct shortcut in `shortcuts`.
pub spec fn Slots.has_sorted_out(self, ids: [u64], shortcuts: [u64?], others: [u16]) -> Bool {
  require shortcuts.size == ids.size

  every i, id in ids {
    others.any(other => other == i)
      or (@contents().shortcuts.get(id) is some(shortcut)
        and shortcut.is_direct()
        and shortcuts[i] == u64(shortcut))
  }
}

pub inline fn Slots.prefetch_overflow(self, id: u64) {
  @lines.slots.prefetch(@lines.home(id) + line_size)
}

// Returns the identifier's slot, or else the vacant one where it belongs.
fn Lines.probe(self, id: u64) -> Position {
  proved require @slots.size % line_size == 0
  proved require any at in 0..@slots.size { @slots[at].is_vacant() }
  claim @stops_at(id, result)

  var first = @home(id)
  loop {
    invariant first < @slots.size and first % line_size == @home_of(id) % line_size
    invariant @passes(id, @rank_of(id, first))
    decreases @slots.size - @rank_of(id, first)

    for turn in 0..line_size {
      invariant @passes(id, @rank_of(id, first) + turn)

      at = first ^ turn
      proof turn_in_line(@home_of(id), first, turn)
      if @slots[at].id == id or @slots[at].is_vacant() { return at }
    }

    first = if first + line_size < @slots.size { first + line_size } else { first % line_size }
  }
}

pub inline fn Slots.find(self, id: u64) -> Position? {
  // Every identifier is found, and is never mistaken for another, or for a vacant slot.
  claim (result is not none) == @contents().has(id)
  claim if result is some(found) { @is_at(id, found) }

  home = @lines.home(id)
  if @lines.slots[home].id == id and not @lines.slots[home].is_vacant() { return home }

  // Which other slot of the line has it can't be predicted, so that's found without a branch.
  start = line_start(home)
  line = @lines.slots[start..start + line_size]
  var lane = 0
  for other in 1..line_size {
    lane = if line[other].id == id { other } else { lane }
  }

  if line[lane].id == id and not line[lane].is_vacant() { return start + lane }
  proof has_vacancy(@lines)
  at = @lines.probe(id)
  proof probe_finds(@lines, id, at)
  if @lines.slots[at].is_vacant() { none } else { at }
}

// Returns the slot of an identifier that's known to be in the table.
pub inline fn Slots.at(self, id: u64) -> Position {
  claim @contents().has(id) and @is_at(id, result)

  @find(id) else panic("no identifier is ever removed")
}

// Returns every identifier, in no particular order.
pub fn Slots.ids(self) -> List<u64> {
  claim every id: u64 { result.has(id) == @contents().has(id) }

  var ids = List<u64>()
  ids.reserve_exact(@size)
  for at, slot in @lines.slots {
    invariant every id: u64 {
      ids.has(id) == (@lines.spots.get(id) is some(spot) and spot.at < at)
    }

    if not slot.is_vacant() { ids.push(slot.id) }
  }

  ids
}

pub fn Slots.shortcut(self, at: Position) -> Shortcut {
  proved require at < @lines.slots.size
  claim every id: u64 {
    if @is_at(id, at) { @contents().shortcuts.get(id) == result }
  }

  @lines.slots[at].shortcut
}

pub fn Slots.set_shortcut(edit self, at: Position, to: Shortcut) {
  require not @lines.slots[at].is_vacant(), to != nowhere
  claim @has_places_of(old self) and identical(@contents().links, (old self).contents().links)
  claim every id: u64 {
    if @is_at(id, at) {
      identical(@contents().shortcuts, (old self).contents().shortcuts.with_entry(id, to))
    }
  }

  @lines.slots[at].shortcut = to
  @lines.contents = proof_only(@lines.contents.with_shortcut(@lines.slots[at].id, to))
}

pub fn Slots.link(self, at: Position) -> u32 {
  proved require at < @lines.links.size
  claim every id: u64 {
    if @is_at(id, at) { @contents().link(id) == result }
  }

  @lines.links[at]
}

pub fn Slots.set_link(edit self, at: Position, number: u32) {
  proved require at < @lines.slots.size and not @lines.slots[at].is_vacant()
  claim @has_places_of(old self)
  claim identical(@contents().shortcuts, (old self).contents().shortcuts)
  claim every id: u64 {
    if @is_at(id, at) {
      identical(@contents().links, (old self).contents().links.with_entry(id, number))
    }
  }

  @lines.links[at] = number
  @lines.contents = proof_only(@lines.contents.with_link(@lines.slots[at].id, number))
}

pub inline fn Slots.prefetch(self, id: u64) { @lines.slots.prefetch(@lines.home(id)) }
pub inline fn Slots.prefetch_link(self, id: u64) { @lines.links.prefetch(@lines.home(id)) }

// Returns the first vacant slot that a probe from `home` tries in its own line.
inline fn Lines.vacancy_in_line(self, home: Position) -> Position? {
  proved require home < @slots.size and @slots.size % line_size == 0
  claim if result is some(at) {
    at < @slots.size
      and line_of(at) == line_of(home)
      and @slots[at].is_vacant()
      and every other in line_of(home)..line_of(home) + line_size {
        other < @slots.size
          and (turn_of(home, other) >= turn_of(home, at) or not @slots[other].is_vacant())
      }
  }

  line = @slots[line_start(home)..][..line_size]
  var vacancies: u32 = 0
  for turn in 0..line_size {
    vacancies |= u32(line[(home ^ turn) & 3].is_vacant()) << turn
  }

  // Each bit says whether the slot of that turn is vacant, so the lowest is the first vacancy.
  prove every turn in 0..line_size {
    ((vacancies >> turn) & 1 == 1) == line[(home ^ turn) & 3].is_vacant()
  }

  proof if vacancies != 0 {
    lowest_bit(vacancies)
    turn_in_line(home, home, vacancies.trailing_zeros())
  }

  prove every other in line_of(home)..line_of(home) + line_size {
    (home ^ turn_of(home, other)) & 3 == other - line_of(home)
  }

  if vacancies == 0 { none } else { home ^ vacancies.trailing_zeros() }
}

// Returns the same as `probe`, and is quicker for an identifier that isn't in the table.
inline fn Lines.probe_for_new(self, id: u64) -> Position {
  proved require @matches_contents() and @contents.shortcuts.size() < @slots.size
  claim @stops_at(id, result)

  proof has_vacancy(self)
  home = @home(id)
  if @slots[home].is_vacant() { return home }
  if id == vacant.id or @shortcut_in_line(line_start(home), id) != nowhere { return @probe(id) }
  @vacancy_in_line(home) else @probe(id)
}

// Adds an identifier, or returns false if it's already there.
pub inline fn Slots.add(edit self, id: u64, shortcut: Shortcut) -> Bool {
  require shortcut != nowhere
  claim result == not (old self).contents().has(id)
  claim identical(
    @contents(),
    if result { (old self).contents().with_shortcut(id, shortcut) } else { (old self).contents() },
  )

  if @size == @room and @find(id) is none { @grow() }
  at = @lines.probe_for_new(id)
  proof probe_finds(@lines, id, at)
  if not @lines.slots[at].is_vacant() { return false }
  @lines.slots[at] = Slot { id, shortcut }
  @lines.contents = proof_only(@lines.contents.with_shortcut(id, shortcut))
  @lines.spots = proof_only(@lines.spots_with(@lines.slots[at], :in_table, at))
  @size += 1
  true
}

fn Slots.grow(edit self) {
  claim identical(@contents(), (old self).contents()) and @size < @room

  @lines.grow()
  @room = room_in(@lines.slots.size)
}
