// The pairs of identifiers that curators have declared distinct.
//
// A declaration is filed twice, under the live record of each of its identifiers. So checking a
// merge never visits a work's aliases, and costs almost nothing if either work has no declarations.
// If both have many, their conflict is remembered until one of them changes, as searching.stet
// says.
part searching, gathering, proofs/distinctions

import ./conflicts { Conflict, Conflicts }
import ./filter { Filter }
import ./journal { Journal }
import ./pair { Pair }
import ./works { Limits, Works }

// One side of a declaration. `own` belongs to the work that it's filed under.
type Side { own: u64, other: u64 }

// Few records have a declaration, and `filter` rules out most of the others without a cache miss.
pub type Distinctions {
  by_record: Map<u64, Set<Side>>,
  filter: Filter,
  conflicts: Conflicts,
  declared: ProofOnly<SpecSet<Side>>,
}
  claim every record: u64 { not @by_record.has(record) or @filter.has(record) }

pub spec fn Distinctions.has(self, a: u64, b: u64) -> Bool {
  @declared.has(Side { own: a, other: b })
}

pub spec fn Distinctions.has_pairs_of(self, other: Distinctions) -> Bool {
  identical(@declared, other.declared)
}

// Whether this pair was declared, and has an identifier in each of these works.
pub spec fn Distinctions.separates(self, pair: Pair, a: u64, b: u64, journal: Journal) -> Bool {
  @has(pair.0, pair.1) and journal.live(pair.0) == a and journal.live(pair.1) == b
}

pub fn Distinctions.new() -> Distinctions {
  claim every journal: Journal { result.hold_in(journal) }
  claim every a: u64 {
    every b: u64 { not result.has(a, b) }
  }

  Distinctions {
    by_record: Map(),
    filter: Filter(0),
    conflicts: Conflicts(),
    declared: proof_only(SpecSet()),
  }
}

// Returns false if the two had already been declared distinct.
pub fn Distinctions.declare(edit self, a: u64, b: u64, edit works: Works) -> Bool {
  proved require works.is_sound() and @hold_in(works.journal()) and works.live(a) != works.live(b)
  claim works.is_sound()
    and works.differs_only_in_shortcuts(old works)
    and @hold_in(works.journal())
  claim every x: u64 {
    every y: u64 {
      @has(x, y) == ((old self).has(x, y) or (x, y) == (a, b) or (x, y) == (b, a))
    }
  }

  claim result == not (old self).has(a, b)

  (first, second) = (works.live_id(a), works.live_id(b))
  is_new = @file(first, Side { own: a, other: b })
  @file(second, Side { own: b, other: a })
  @conflicts.revise(first, second, Conflict.of(a, b))
  @declared =
    proof_only(@declared.with_key(Side { own: a, other: b }).with_key(Side { own: b, other: a }))
  is_new
}

// Returns each declaration once, with its lower identifier first, in no particular order.
pub fn Distinctions.pairs(self, journal: ProofOnly<Journal>) -> List<Pair> {
  proved require @hold_in(journal)
  claim every a: u64 {
    every b: u64 { result.has((a, b)) == (a < b and @has(a, b)) }
  }

  var pairs = List<Pair>()
  for _, sides in @by_record {
    invariant every a: u64 {
      every b: u64 {
        pairs.has((a, b)) == (a < b and @has(a, b) and not _rest.has(journal.live(a)))
      }
    }

    spec earlier = pairs
    for side in sides {
      invariant every a: u64 {
        every b: u64 {
          pairs.has((a, b))
            == (earlier.has((a, b))
              or (a < b
                and sides.has(Side { own: a, other: b })
                and not _rest.has(Side { own: a, other: b })))
        }
      }

      if side.own < side.other { pairs.push((side.own, side.other)) }
    }
  }

  pairs
}

fn Distinctions.file(edit self, live: u64, side: Side) -> ignorable Bool {
  claim @has_pairs_of(old self) and result == not (old self).is_filed(live, side)
  claim identical(@conflicts, old @conflicts)
  claim every record: u64 {
    every other: Side {
      @is_filed(record, other)
        == ((old self).is_filed(record, other) or (record == live and other == side))
    }
  }

  @note(live)
  @by_record.get_or_insert(live, Set()).add(side)
}

// Call this before filing anything under a record. Rebuilding the filter also forgets the records
// that have been retired.
fn Distinctions.note(edit self, live: u64) {
  claim identical(@by_record, old @by_record) and @has_pairs_of(old self) and @filter.has(live)
  claim identical(@conflicts, old @conflicts)

  if @filter.is_full() {
    var filter = Filter(2 * @by_record.size + 1)
    for record, _ in @by_record {
      invariant every other: u64 {
        not @by_record.has(other) or _rest.has(other) or filter.has(other)
      }

      filter.add(record)
    }

    @filter = filter
  }

  @filter.add(live)
}

inline fn Distinctions.may_concern(self, live: u64) -> Bool { @filter.may_have(live) }
pub inline fn Distinctions.prefetch(self, live: u64) { @filter.prefetch(live) }

// Gets ready for a merge of two live records, by giving the retired one's declarations to the
// survivor. If one keeps the two apart, it moves none and returns that.
pub inline fn Distinctions.prepare_merge(
  edit self,
  retired: u64,
  survivor: u64,
  edit works: Works,
) -> Pair? {
  spec journal = (old works).journal()

  proved require works.is_sound() and @hold_in(journal) and @are_known_to(works)
  claim works.is_sound() and works.differs_only_in_shortcuts(old works) and @has_pairs_of(old self)
  claim @is_lowest_between(result, retired, survivor, journal)
  claim if result is none { @has_joined(old self, retired, survivor) } else { @hold_in(journal) }

  if retired == survivor or not @may_concern(retired) {
    proof unfold @hold_in(journal)
    return none
  }

  declaration = @recall_or_search(retired, survivor, edit works)
  if declaration is none { @join(retired, survivor) }
  declaration
}

// Files the retired record's declarations under the survivor, and forgets the conflicts of both.
// Only the smaller set is copied, or a long chain of merges would take quadratic time.
fn Distinctions.join(edit self, retired: u64, survivor: u64) {
  proved require retired != survivor
  claim @has_joined(old self, retired, survivor)

  var moved = @by_record.swap_remove(retired) else return
  @conflicts.forget(retired)
  @conflicts.forget(survivor)
  @note(survivor)
  edit kept = @by_record.get_or_insert(survivor, Set())
  if moved.size > kept.size { swap(edit moved, edit kept) }
  kept.add_all(moved)
}

// Catches up with an undo, which may have sent these records' identifiers elsewhere. Their
// conflicts are forgotten, and their declarations are filed again.
pub fn Distinctions.follow_undo(
  edit self,
  records: [u64],
  edit works: Works,
  before: ProofOnly<Journal>,
) {
  spec journal = (old works).journal()

  proved require works.is_sound() and @hold_in(before) and journal.has_split_only(before, records)
  claim works.is_sound() and works.differs_only_in_shortcuts(old works)
  claim @has_pairs_of(old self) and @hold_in(journal)

  @conflicts.forget_all(records)
  for i, record in records {
    invariant every under: u64 {
      every side: Side {
        not @is_filed(under, side)
          or (@declared.has(side) and (under == journal.live(side.own) or records[i..].has(under)))
      }
    }

    invariant every side: Side {
      not @declared.has(side)
        or @is_filed(journal.live(side.own), side)
        or @is_filed(before.live(side.own), side)
    }

    @refile(record, edit works)
  }
}

fn Distinctions.refile(edit self, record: u64, edit works: Works) {
  spec journal = (old works).journal()

  proved require works.is_sound()
  claim works.is_sound() and works.differs_only_in_shortcuts(old works) and @has_pairs_of(old self)
  claim @has_refiled(old self, record, journal, SpecSet()) and identical(@conflicts, old @conflicts)

  if not @may_concern(record) { return }
  sides = @by_record.swap_remove(record) else return
  for side in sides {
    invariant @has_refiled(old self, record, journal, _rest)

    @file(works.live_id(side.own), side)
  }
}
