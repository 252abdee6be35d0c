// Keeps a table as bytes, which the caller stores.
part of redirects

// What's wrong with a save or an update: `not_a_save`, `not_an_update`, `later_version`, `damaged`
// or `out_of_sequence`.
pub type Fault = encoding.Fault

// Updates are counted from 1.
pub type StoredPiece = save | update(Size)

// Why a table wasn't opened. It names the first piece that's at fault.
pub data OpenRefusal { piece: StoredPiece, fault: Fault }

OpenRefusal is Shown {
  fn text(self) -> Text {
    name = match @piece {
      :save => "the save"
      :update(number) => "update {number}"
    }

    match @fault {
      :not_a_save => "{name} isn't a redirect table's save"
      :not_an_update => "{name} isn't a redirect table's update"
      :later_version => "{name} is in a later version of the format"
      :damaged => "{name} is damaged"
      :out_of_sequence => "{name} doesn't start from what the pieces before it hold"
    }
  }
}

// What the next update will list. Its merges are those in the history since `start`.
type Unsaved {
  stored: ProofOnly<Listed>,
  start: Point,
  added: List<Id> = [],
  undone: Set<Number> = Set(),
  declared: List<Pair> = [],
}

// Returns the whole table as bytes. Two tables that have the same identifiers, declarations and
// merges, with the same ones undone, give the same bytes. The next update starts from here.
//
// That's so even for a backup. If later updates have to follow the old pieces too, take an update
// just before the save, and store it with them.
pub fn Table.save(edit self) -> List<u8> {
  claim @holds(listed_in(result)) and @stored() == listed_in(result) and @is_as(old self)
  claim terminates
  claim never panics

  var changes = Changes {
    added: @works.ids(),
    merges: @works.history.merges_after(0),
    undone: @works.history.undone(),
    declared: @distinctions.pairs(proof_only(@journal())),
  }

  changes.sort()
  start = Point {}
  @start_update(start.after(changes), proof_only(changes.listed()))
  encoding.encode(:save_v1, start, changes)
}

// Returns the changes since the latest save, update or opening as bytes, and the next update starts
// from here. It takes time for just those changes, and there may be none.
pub fn Table.update(edit self) -> List<u8> fails Refusal {
  claim fails == ((old self).stored() is none)
  claim if fails { fails :never_saved and identical(self, old self) }
  claim if succeeds and (old self).stored() is some(earlier) {
    @holds(earlier.then(listed_in(result))) and @stored() == earlier.then(listed_in(result))
  }

  claim if succeeds and (old self).stored() is some(earlier) { starts_after(result, earlier) }
  claim @is_as(old self)
  claim terminates
  claim never panics

  Unsaved { stored, start, added, undone, declared } = @unsaved.take() else fail :never_saved
  merges = @works.history.merges_after(start.merge_count)
  var changes = Changes { added, merges, undone: undone.into_list(), declared }
  changes.sort()
  @start_update(start.after(changes), proof_only(stored.then(changes.listed())))
  encoding.encode(:update_v2, start, changes)
}

fn Table.start_update(edit self, start: Point, stored: ProofOnly<Listed>) {
  proved require @holds(stored) and start.counts(stored)

  @unsaved = Unsaved { stored, start }
}

// Makes a table from a save and its updates, in order. It holds what the original did at the last
// of them, and its own updates continue the sequence.
pub fn Table.open(save: [u8], updates: [List<u8>] = []) -> Table fails OpenRefusal {
  claim if succeeds {
    result.holds(listed_by(save, updates)) and result.stored() == listed_by(save, updates)
  }

  claim if succeeds { are_in_sequence(save, updates) }
  claim if succeeds {
    every id: Id { result.works.is_short(id) }
  }

  claim if succeeds {
    result.max_size() == 2_863_311_528 and result.max_merges() == 4_294_967_295
  }

  claim terminates
  claim never panics except [slots.stamped, History.count_joined]

  open_with_limits(save, updates, Limits {})
}

internal fn open_with_limits(save: [u8], updates: [List<u8>], limits: Limits) -> Table
    fails OpenRefusal {
  claim if succeeds {
    result.holds(listed_by(save, updates)) and result.stored() == listed_by(save, updates)
  }

  claim if succeeds { are_in_sequence(save, updates) }
  claim if succeeds {
    every id: Id { result.works.is_short(id) }
  }

  claim if succeeds {
    result.max_size() == limits.identifiers and result.max_merges() == limits.merges
  }

  var sequence = Sequence()
  unread = read_pieces(edit sequence, save, updates)

  // Even if a piece couldn't be read, one of those before it may be the first at fault.
  var index = with_limits(capacity_for(sequence.pieces), limits)
  for at, changes in sequence.pieces {
    invariant index.has_restored(joined(sequence.pieces[..at]), sequence.is_undone)

    proof joins_one_more(sequence.pieces, at)
    if not index.restore(changes, sequence.is_undone, proof_only(joined(sequence.pieces[..at]))) {
      fail refusal_at(at, :damaged)
    }
  }

  if unread is some(fault) { fail refusal_at(sequence.pieces.size, fault) }
  index.works.shorten_all()
  index.start_update(sequence.end, proof_only(joined(sequence.pieces)))
  index
}

// Reads pieces until one is refused, and returns what's wrong with that one.
fn read_pieces(edit sequence: Sequence, save: [u8], updates: [List<u8>]) -> Fault? {
  proved require sequence.pieces.is_empty()
  claim if result is none { joined(sequence.pieces) == listed_by(save, updates) }
  claim if result is none { are_in_sequence(save, updates) }

  sequence.read(:save, save) catch fault { return fault }
  for i, update in updates {
    invariant joined(sequence.pieces) == listed_by(save, updates[..i])

    sequence.read(:update, update) catch fault { return fault }
  }

  none
}

fn refusal_at(at: Size, fault: Fault) -> OpenRefusal {
  OpenRefusal { piece: if at == 0 { :save } else { :update(at) }, fault }
}

// There's some room to spare, or the first addition would double the table.
fn capacity_for(pieces: [Changes]) -> Capacity {
  var size: Capacity = 0
  for changes in pieces { size = min(size + changes.added.size, slots.max_capacity) }
  min(size + size / 8, slots.max_capacity)
}

// Makes these changes, or returns false if no table could hold them. They get the checks that a
// curator's calls do. A merge that ends up undone is never made, so no work has to be split.
fn Table.restore(
  edit self,
  changes: Changes,
  is_undone: [Bool],
  earlier: ProofOnly<Listed>,
) -> Bool {
  proved require @has_restored(earlier, is_undone)
  proved require changes.name_lower_first()
  proved require earlier.merges.size + changes.merges.size <= is_undone.size
  claim if result { @has_restored(earlier.then(changes.listed()), is_undone) }
  claim never panics except [slots.stamped, History.count_joined]

  for i, id in changes.added {
    invariant @has_restored(
      Listed { ..earlier, added: earlier.added + changes.added[..i] },
      is_undone,
    )

    if not (@add(id) catch _ { false }) { return false }
  }

  for i, (duplicate, into) in changes.merges {
    invariant @has_restored(
      Listed {
        ..earlier,
        added: earlier.added + changes.added,
        merges: earlier.merges + changes.merges[..i],
      },
      is_undone,
    )

    if not @restore_merge(duplicate, into, is_undone[@works.history.size()]) { return false }
  }

  for i, (a, b) in changes.declared {
    invariant @has_restored(
      Listed {
        ..earlier.then(changes.listed()),
        declared: earlier.declared + changes.declared[..i],
      },
      is_undone,
    )

    if not @restore_declaration(a, b) { return false }
  }

  true
}

fn Table.restore_merge(edit self, duplicate: Id, into: Id, is_undone: Bool) -> Bool {
  proved require @unsaved is none
  claim @unsaved is none and @has_ids_of(old self) and @has_declarations_of(old self)
  claim if result {
    @journal().merges
      == (old self).journal().merges + [Logged { duplicate, into, stands: not is_undone }]
  }

  claim never panics except [slots.stamped, History.count_joined]

  if is_undone {
    if not (@has(duplicate) and @has(into) and @works.can_merge()) { return false }
    proof @journal().appended_undone(duplicate, into)
    @works.record_undone(duplicate, into)
  } else {
    _ = @merge(duplicate, into) catch _ { return false }
  }

  true
}

fn Table.restore_declaration(edit self, a: Id, b: Id) -> Bool {
  proved require @unsaved is none
  claim @unsaved is none and @has_ids_of(old self) and @has_merges_of(old self)
  claim if result { @has_declared(old self, a, b) }
  claim never panics

  first = @resolve(a) else return false
  second = @resolve(b) else return false
  first != second and @distinctions.declare(a, b, edit @works)
}
