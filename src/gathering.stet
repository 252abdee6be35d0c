// Checks a whole group's merges against the declarations, before any of them is made.
part of distinctions

// Whether this pair was declared, and has both of its identifiers in the group's works.
pub spec fn Distinctions.divides(
  self,
  pair: Pair,
  duplicates: [u64],
  into: u64,
  journal: Journal,
) -> Bool {
  @has(pair.0, pair.1)
    and journal.is_in_group(pair.0, duplicates, into)
    and journal.is_in_group(pair.1, duplicates, into)
}

pub spec fn Distinctions.allow(self, duplicates: [u64], into: u64, journal: Journal) -> Bool {
  every a: u64 {
    every b: u64 { not @divides((a, b), duplicates, into, journal) }
  }
}

// The works that a group would have joined so far, without those that have no declarations.
type Gathered {
  records: Set<u64> = Set(),
  side_count: i128 = 0,  // How many declarations they have together.
  most_sides: Size = 0,  // How many the one with the most has.
}

inline fn Gathered.add(edit self, live: u64, count: Size) {
  @records.add(live)
  @side_count += count
  @most_sides = max(@most_sides, count)
}

// There are two ways to check the next work, which has `count` sides. Scanning them visits each
// one. Asking each gathered work in turn visits no more than the gathered works' own sides, and is
// the only way that uses remembered conflicts.
//
// So if the next work has many sides, the largest gathered work is taken to cost nothing, or a
// refusal that's remembered would still be scanned for every time. If nothing is remembered, asking
// that one work costs no more than the scan would have.
inline fn Gathered.is_quicker_to_scan(self, count: Size, limits: Limits) -> Bool {
  cost_of_asking = if are_many(count, limits) { @side_count - @most_sides } else { @side_count }
  count <= cost_of_asking
}

// Returns the declaration that would stop the first refused merge, if each duplicate were merged in
// turn. Like those merges, it goes by the duplicate's declarations or the group's, whichever are
// fewer, and it may remember conflicts.
pub fn Distinctions.declaration_against(
  edit self,
  duplicates: [u64],
  into: u64,
  edit works: Works,
) -> Pair? {
  spec journal = (old works).journal()

  proved require works.is_sound() and @hold_in(journal) and @are_known_to(works)
  proved require works.knows(into) and every duplicate in duplicates { works.knows(duplicate) }
  claim works.is_sound() and works.differs_only_in_shortcuts(old works)
  claim @differs_only_in_conflicts(old self) and @hold_in(journal)
  claim if result is some(pair) {
    @divides(pair, duplicates, into, journal)
  } else {
    @allow(duplicates, into, journal)
  }

  claim never panics

  proof unfold @hold_in(journal)

  var gathered = Gathered {}
  survivor = works.live_id(into)
  if @sides_of(survivor) is some(sides) { gathered.add(survivor, sides.size) }
  for i, duplicate in duplicates {
    invariant works.is_sound() and works.differs_only_in_shortcuts(old works)
    invariant @differs_only_in_conflicts(old self) and @hold_in(journal)
    invariant @allow(duplicates[..i], into, journal)
    invariant every id: u64 {
      gathered.records.has(journal.live(id))
        == (@by_record.has(journal.live(id)) and journal.is_in_group(id, duplicates[..i], into))
    }

    live = works.live_id(duplicate)
    sides = @sides_of(live) else continue
    if gathered.records.has(live) { continue }
    count = sides.size

    // A scan can only show that the work is free to join. It takes asking to name a declaration.
    is_free = gathered.is_quicker_to_scan(count, works.limits)
      and not leads_to_any(gathered.records, sides, edit works)
    if not is_free {
      declaration = @recall_or_search_each(live, gathered.records, edit works)
      if declaration is not none { return declaration }
    }

    gathered.add(live, count)
  }

  none
}

inline fn Distinctions.sides_of(self, live: u64) -> read Set<Side>? {
  claim identical(result, @by_record.get(live))

  if not @may_concern(live) { return none }
  @by_record.get(live)
}

// Whether any side's other identifier leads to one of these records.
fn leads_to_any(records: Set<u64>, sides: Set<Side>, edit works: Works) -> Bool {
  spec journal = (old works).journal()

  proved require works.is_sound() and every side in sides { works.knows(side.other) }
  claim works.is_sound() and works.differs_only_in_shortcuts(old works)
  claim result or every side: Side {
    not sides.has(side) or not records.has(journal.live(side.other))
  }

  claim never panics

  for side in sides {
    if records.has(works.live_id(side.other)) { return true }
  }

  false
}

spec fn Distinctions.separates_from(
  self,
  pair: Pair,
  live: u64,
  records: Set<u64>,
  journal: Journal,
) -> Bool {
  @has(pair.0, pair.1) and journal.live(pair.0) == live and records.has(journal.live(pair.1))
}

// Returns the lowest declaration that keeps a live record apart from any of these, by asking each.
fn Distinctions.recall_or_search_each(
  edit self,
  live: u64,
  records: Set<u64>,
  edit works: Works,
) -> Pair? {
  spec journal = (old works).journal()

  proved require works.is_sound() and @hold_in(journal) and @are_known_to(works)
  claim works.is_sound() and works.differs_only_in_shortcuts(old works)
  claim @differs_only_in_conflicts(old self) and @hold_in(journal)
  claim if result is some(pair) { @separates_from(pair, live, records, journal) }
  claim every x: u64 {
    every y: u64 {
      not @separates_from((x, y), live, records, journal)
        or (result is some(lowest) and lowest <= (x, y))
    }
  }

  claim never panics

  var lowest: Pair? = none
  for record in records {
    invariant works.is_sound() and works.differs_only_in_shortcuts(old works)
    invariant @differs_only_in_conflicts(old self) and @hold_in(journal)
    invariant if lowest is some(found) { @separates_from(found, live, records, journal) }
    invariant every x: u64 {
      every y: u64 {
        not @separates_from((x, y), live, records, journal)
          or _rest.has(journal.live(y))
          or (lowest is some(found) and found <= (x, y))
      }
    }

    pair = @recall_or_search(live, record, edit works) else continue
    if pair <= (lowest else pair) { lowest = pair }
  }

  lowest
}
