// The pairs of identifiers that curators have declared distinct.
//
// A declaration is filed twice, under the live record of each of its identifiers. So checking a
// merge never visits a work's aliases, and costs almost nothing if either work has no declarations.
import ./filter { Filter }

// One side of a declaration. `own` belongs to the work that it's filed under.
type Side { own: u64, other: u64 }

// Few records have a declaration, and `filter` rules out most of the others without a cache miss.
pub type Distinctions { by_record: Map<u64, Set<Side>>, filter: Filter }

pub fn Distinctions.new() -> Distinctions { Distinctions { by_record: Map(), filter: Filter(0) } }

// Here and below, `resolve` returns the live record of an identifier.
pub fn Distinctions.declare(edit self, a: u64, b: u64, resolve: fn(u64) -> u64) {
  @file(resolve(a), Side { own: a, other: b })
  @file(resolve(b), Side { own: b, other: a })
}

fn Distinctions.file(edit self, live: u64, side: Side) {
  @note(live)
  @by_record.get_or_insert(live, Set()).add(side)
}

// Call this before filing anything under a record. Rebuilding the filter also forgets the records
// that have been retired.
fn Distinctions.note(edit self, live: u64) {
  if @filter.is_full() {
    @filter = Filter(2 * @by_record.size + 1)
    for record, _ in @by_record { @filter.add(record) }
  }

  @filter.add(live)
}

pub inline fn Distinctions.may_concern(self, live: u64) -> Bool { @filter.may_have(live) }
pub inline fn Distinctions.prefetch(self, live: u64) { @filter.prefetch(live) }

// Returns a declaration that keeps two live records apart, with the identifier of `a`'s work first.
// Of several it returns the lowest, so that the answer doesn't depend on how they were filed.
pub fn Distinctions.between(self, a: u64, b: u64, resolve: fn(u64) -> u64) -> (u64, u64)? {
  if not @may_concern(b) { return none }
  of_a = try @by_record.get(a)
  of_b = try @by_record.get(b)
  pairs = if of_a.size <= of_b.size {
    of_a.filter(side => resolve(side.other) == b).map(side => (side.own, side.other))
  } else {
    of_b.filter(side => resolve(side.other) == a).map(side => (side.other, side.own))
  }

  pairs.min()
}

// Gives a retired record's declarations to its survivor. Only the smaller set is copied, or a long
// chain of merges would take quadratic time.
pub fn Distinctions.join(edit self, retired: u64, survivor: u64) {
  var moved = @by_record.swap_remove(retired) else return
  @note(survivor)
  edit kept = @by_record.get_or_insert(survivor, Set())
  if moved.size > kept.size { swap(edit moved, edit kept) }
  kept.add_all(moved)
}

// Files a record's declarations again, after an undo may have sent its identifiers elsewhere.
pub fn Distinctions.refile(edit self, record: u64, resolve: fn(u64) -> u64) {
  if not @may_concern(record) { return }
  sides = @by_record.swap_remove(record) else return
  for side in sides { @file(resolve(side.own), side) }
}
