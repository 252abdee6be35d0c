// Keeps a table as bytes, which the caller stores.
part of redirects

// What's wrong with a save or an update: `not_a_save`, `not_an_update`, `later_version`, `damaged`
// or `out_of_sequence`.
pub type Fault = encoding.Fault

// What the next update will list. Its merges are those in the history after `merge_count`.
type Unsaved {
  start: u64,
  merge_count: Size,
  added: List<Id> = [],
  undone: Set<Number> = Set(),
  declared: List<Pair> = [],
}

// Returns the whole table as bytes. Two tables that have the same identifiers, declarations and
// merges, with the same ones undone, give the same bytes. The next update starts from here.
pub fn Table.save(edit self) -> List<u8> {
  var changes = Changes {
    added: @works.ids(),
    merges: @works.history.merges_after(0),
    undone: @works.history.undone(),
    declared: @distinctions.pairs(),
  }

  changes.sort()
  @start_update(changes.end(0))
  encoding.encode(:save, changes)
}

// Returns the changes since the latest save, update or opening as bytes, and the next update starts
// from here. It takes time for just those changes, and there may be none.
pub fn Table.update(edit self) -> List<u8> fails Refusal {
  Unsaved { start, merge_count, added, undone, declared } = @unsaved.take() else fail :never_saved
  merges = @works.history.merges_after(merge_count)
  var changes = Changes { start, added, merges, undone: undone.into_list(), declared }
  changes.sort()
  @start_update(changes.end(merge_count))
  encoding.encode(:update, changes)
}

fn Table.start_update(edit self, fingerprint: u64) {
  @unsaved = Unsaved { start: fingerprint, merge_count: @works.history.size() }
}

// Makes a table that holds what the saved one did.
pub fn Table.open(save: [u8]) -> Table fails Fault { open_with_limits(save, Limits {}) }

internal fn open_with_limits(save: [u8], limits: Limits) -> Table fails Fault {
  changes = encoding.decode(:save, save)
  if changes.start != 0 { fail :damaged }
  var is_undone = List.filled(changes.merges.size, false)
  for number in changes.undone {
    if not 1 <= number <= is_undone.size { fail :damaged }
    is_undone[number - 1] = true
  }

  var index = with_limits(capacity_for(changes.added.size), limits)
  if not index.restore(changes, is_undone) { fail :damaged }
  index.works.shorten_all()
  index.start_update(changes.end(0))
  index
}

// There's some room to spare, or the first addition would double the table.
fn capacity_for(size: Size) -> Capacity { min(size + size / 8, slots.max_capacity) }

// Makes these changes, or returns false if no table could hold them. They get the checks that a
// curator's calls do. A merge that's undone is never made, so no work has to be split.
fn Table.restore(edit self, changes: Changes, is_undone: [Bool]) -> Bool {
  for id in changes.added {
    if not (@add(id) catch _ { false }) { return false }
  }

  for i, (duplicate, into) in changes.merges {
    if not @restore_merge(duplicate, into, is_undone[i]) { return false }
  }

  for (a, b) in changes.declared {
    if not @restore_declaration(a, b) { return false }
  }

  true
}

fn Table.restore_merge(edit self, duplicate: Id, into: Id, is_undone: Bool) -> Bool {
  if is_undone {
    if not (@has(duplicate) and @has(into) and @works.can_merge()) { return false }
    @works.record_undone(duplicate, into)
  } else {
    _ = @merge(duplicate, into) catch _ { return false }
  }

  true
}

fn Table.restore_declaration(edit self, a: Id, b: Id) -> Bool {
  first = @resolve(a) else return false
  second = @resolve(b) else return false
  first != second and @distinctions.declare(a, b, edit @works)
}
