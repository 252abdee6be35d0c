// Checks a whole group's merges against the declarations, before any of them is made.
part of distinctions

// Returns the declaration that would stop the first refused merge, if each duplicate were merged in
// turn. Like those merges, it only visits the declarations of the side that has fewer.
pub fn Distinctions.first_conflict(
  self,
  duplicates: [u64],
  into: u64,
  edit works: Works,
) -> (u64, u64)? {
  // The works that would be joined by now, without those that have no declarations.
  var gathered = Set<u64>(), side_count: i128 = 0
  survivor = works.live_id(into)
  if @sides_of(survivor) is some(sides) {
    gathered.add(survivor)
    side_count += sides.size
  }

  for duplicate in duplicates {
    live = works.live_id(duplicate)
    sides = @sides_of(live) else continue
    if gathered.has(live) { continue }

    // If this work has fewer declarations, a look at those usually shows that it's free to join.
    if sides.size > side_count or leads_to_any(gathered, sides, edit works) {
      if @between_any(live, gathered, edit works) is some(conflict) { return conflict }
    }

    gathered.add(live)
    side_count += sides.size
  }

  none
}

inline fn Distinctions.sides_of(self, live: u64) -> read Set<Side>? {
  if not @may_concern(live) { return none }
  @by_record.get(live)
}

// Whether any side's other identifier leads to one of these records.
fn leads_to_any(records: Set<u64>, sides: Set<Side>, edit works: Works) -> Bool {
  for side in sides {
    if records.has(works.live_id(side.other)) { return true }
  }

  false
}

// Returns the lowest declaration that keeps a live record apart from any of these.
fn Distinctions.between_any(self, live: u64, records: Set<u64>, edit works: Works) -> (u64, u64)? {
  var lowest: (u64, u64)? = none
  for record in records {
    pair = @between(live, record, edit works) else continue
    if pair <= (lowest else pair) { lowest = pair }
  }

  lowest
}
