// Checks a whole group's merges against the declarations, before any of them is made.
part of distinctions

// Whether this pair was declared, and has both of its identifiers in the group's works.
pub spec fn Distinctions.divides(
  self,
  pair: Pair,
  duplicates: [u64],
  into: u64,
  journal: Journal,
) -> Bool {
  @has(pair.0, pair.1)
    and journal.is_in_group(pair.0, duplicates, into)
    and journal.is_in_group(pair.1, duplicates, into)
}

pub spec fn Distinctions.allow(self, duplicates: [u64], into: u64, journal: Journal) -> Bool {
  every a: u64 {
    every b: u64 { not @divides((a, b), duplicates, into, journal) }
  }
}

// Returns the declaration that would stop the first refused merge, if each duplicate were merged in
// turn. Like those merges, it only visits the declarations of the side that has fewer.
pub fn Distinctions.declaration_against(
  edit self,
  duplicates: [u64],
  into: u64,
  edit works: Works,
) -> Pair? {
  spec journal = (old works).journal()

  proved require works.is_sound() and @hold_in(journal) and @are_known_to(works)
  proved require works.knows(into) and every duplicate in duplicates { works.knows(duplicate) }
  claim works.is_sound() and works.differs_only_in_shortcuts(old works)
  claim @differs_only_in_conflicts(old self) and @hold_in(journal)
  claim if result is some(pair) {
    @divides(pair, duplicates, into, journal)
  } else {
    @allow(duplicates, into, journal)
  }

  claim never panics

  proof unfold @hold_in(journal)

  // The works that would be joined by now, without those that have no declarations.
  var gathered = Set<u64>(), side_count: i128 = 0, most_sides: Size = 0
  survivor = works.live_id(into)
  if @sides_of(survivor) is some(sides) {
    gathered.add(survivor)
    side_count += sides.size
    most_sides = sides.size
  }

  for i, duplicate in duplicates {
    invariant works.is_sound() and works.differs_only_in_shortcuts(old works)
    invariant @differs_only_in_conflicts(old self) and @hold_in(journal)
    invariant @allow(duplicates[..i], into, journal)
    invariant every id: u64 {
      gathered.has(journal.live(id))
        == (@by_record.has(journal.live(id)) and journal.is_in_group(id, duplicates[..i], into))
    }

    live = works.live_id(duplicate)
    sides = @sides_of(live) else continue
    if gathered.has(live) { continue }

    // If this work has fewer declarations, a look at those usually shows that it's free to join.
    // If it has many, the work with the most isn't counted, as their conflict may be remembered.
    count = sides.size
    others = if count > works.limits.few_declarations {
      side_count - most_sides
    } else {
      side_count
    }

    if count > others or leads_to_any(gathered, sides, edit works) {
      if @recall_or_search_each(live, gathered, edit works) is some(declaration) {
        return declaration
      }
    }

    gathered.add(live)
    side_count += count
    most_sides = max(most_sides, count)
  }

  none
}

inline fn Distinctions.sides_of(self, live: u64) -> read Set<Side>? {
  claim identical(result, @by_record.get(live))

  if not @may_concern(live) { return none }
  @by_record.get(live)
}

// Whether any side's other identifier leads to one of these records.
fn leads_to_any(records: Set<u64>, sides: Set<Side>, edit works: Works) -> Bool {
  spec journal = (old works).journal()

  proved require works.is_sound() and every side in sides { works.knows(side.other) }
  claim works.is_sound() and works.differs_only_in_shortcuts(old works)
  claim result or every side: Side {
    not sides.has(side) or not records.has(journal.live(side.other))
  }

  claim never panics

  for side in sides {
    if records.has(works.live_id(side.other)) { return true }
  }

  false
}

spec fn Distinctions.separates_from(
  self,
  pair: Pair,
  live: u64,
  records: Set<u64>,
  journal: Journal,
) -> Bool {
  @has(pair.0, pair.1) and journal.live(pair.0) == live and records.has(journal.live(pair.1))
}

// Returns the lowest declaration that keeps a live record apart from any of these.
fn Distinctions.recall_or_search_each(
  edit self,
  live: u64,
  records: Set<u64>,
  edit works: Works,
) -> Pair? {
  spec journal = (old works).journal()

  proved require works.is_sound() and @hold_in(journal) and @are_known_to(works)
  claim works.is_sound() and works.differs_only_in_shortcuts(old works)
  claim @differs_only_in_conflicts(old self) and @hold_in(journal)
  claim if result is some(pair) { @separates_from(pair, live, records, journal) }
  claim every x: u64 {
    every y: u64 {
      not @separates_from((x, y), live, records, journal)
        or (result is some(lowest) and lowest <= (x, y))
    }
  }

  claim never panics

  var lowest: Pair? = none
  for record in records {
    invariant works.is_sound() and works.differs_only_in_shortcuts(old works)
    invariant @differs_only_in_conflicts(old self) and @hold_in(journal)
    invariant if lowest is some(found) { @separates_from(found, live, records, journal) }
    invariant every x: u64 {
      every y: u64 {
        not @separates_from((x, y), live, records, journal)
          or _rest.has(journal.live(y))
          or (lowest is some(found) and found <= (x, y))
      }
    }

    pair = @recall_or_search(live, record, edit works) else continue
    if pair <= (lowest else pair) { lowest = pair }
  }

  lowest
}
