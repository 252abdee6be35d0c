// Finds the declaration that keeps two works apart.
//
// A search visits the declarations of the work that has fewer. If both have many, the conflict that
// it finds is remembered, so that asking again is quick. A new declaration between the two updates
// it, and a merge or an undo in either forgets it. A search that finds nothing isn't remembered,
// since those answers could far outnumber the declarations.
part of distinctions

pub spec fn Distinctions.is_lowest_between(
  self,
  found: Pair?,
  a: u64,
  b: u64,
  journal: Journal,
) -> Bool {
  (if found is some(lowest) { @separates(lowest, a, b, journal) } else { true }) and every x: u64 {
    every y: u64 {
      not @separates((x, y), a, b, journal) or (found is some(lowest) and lowest <= (x, y))
    }
  }
}

// Whether a work has so many declarations that its conflicts are worth remembering.
inline fn are_many(count: Size, limits: Limits) -> Bool { count > limits.few_declarations }

// Returns a declaration that keeps two live records apart, with the identifier of `a`'s work first.
// Of several it returns the lowest, so that the answer doesn't depend on how they were filed. If
// both works have many, it recalls their conflict, or else remembers the one that it finds.
fn Distinctions.recall_or_search(edit self, a: u64, b: u64, edit works: Works) -> Pair? {
  spec journal = (old works).journal()

  proved require works.is_sound() and @hold_in(journal) and @are_known_to(works)
  claim works.is_sound() and works.differs_only_in_shortcuts(old works)
  claim @differs_only_in_conflicts(old self) and @hold_in(journal)
  claim result is not none or identical(self, old self)
  claim @is_lowest_between(result, a, b, journal)
  claim never panics

  prove every side: Side {
    (not @is_filed(a, side) or (@has(side.own, side.other) and journal.live(side.own) == a))
      and (not @is_filed(b, side) or (@has(side.other, side.own) and journal.live(side.own) == b))
  }

  if not @may_concern(b) { return none }
  of_a = try @by_record.get(a)
  of_b = try @by_record.get(b)
  is_worth_remembering = are_many(min(of_a.size, of_b.size), works.limits)
  if is_worth_remembering and @conflicts.get(a, b) is some(known) { return known.forward }
  conflict = if of_a.size <= of_b.size {
    try conflict_with(b, of_a, edit works)
  } else {
    (try conflict_with(a, of_b, edit works)).reversed()
  }

  if is_worth_remembering { @conflicts.remember(a, b, conflict) }
  conflict.forward
}

// Searches one work's sides for its conflict with this live record's work.
fn conflict_with(live: u64, sides: Set<Side>, edit works: Works) -> Conflict? {
  spec journal = (old works).journal()

  proved require works.is_sound() and every side in sides { works.knows(side.other) }
  claim works.is_sound() and works.differs_only_in_shortcuts(old works)
  claim if result is some(Conflict { forward, backward }) {
    sides.has(Side { own: forward.0, other: forward.1 })
      and journal.live(forward.1) == live
      and sides.has(Side { own: backward.1, other: backward.0 })
      and journal.live(backward.0) == live
  }

  claim every side: Side {
    not sides.has(side)
      or journal.live(side.other) != live
      or (result is some(found)
        and found.forward <= (side.own, side.other)
        and found.backward <= (side.other, side.own))
  }

  claim never panics

  var lowest: Conflict? = none
  for side in sides {
    if works.live_id(side.other) != live { continue }
    conflict = Conflict.of(side.own, side.other)
    lowest = conflict.lowest(lowest else conflict)
  }

  lowest
}
