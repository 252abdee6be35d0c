// Sends old citation identifiers to their current records.

pub module

import ./src/distinctions { Distinctions }
import ./src/slots
import ./src/works { Limits, Record, Works }

// Any value can be an identifier, including 0.
pub type Id = u64

// A number of identifiers. A table holds about 2.8 billion at most.
pub type Capacity = slots.Capacity

// Merges are numbered from 1 in the order that they're recorded. A number is never used again.
pub type MergeId = distinct u32

// A merge, with its identifiers as the curator named them.
pub data Merge { id: MergeId, duplicate: Id, into: Id }

// Why a request was refused. A refusal never changes an answer.
pub type Refusal =
  | unknown_id(Id)
  // The declaration that stops a merge, with the duplicate's side first.
  | declared_distinct(Id, Id)
  | same_record(Id)  // The live record that both identifiers of a declaration lead to.
  | unknown_merge(MergeId)
  | already_undone(MergeId)
  | full  // The table has run out of 32-bit numbers for its slots or its merges.

Refusal is Shown {
  fn text(self) -> Text {
    match self {
      :unknown_id(id) => "identifier {id} isn't known"
      :declared_distinct(a, b) => "{a} and {b} were declared distinct"
      :same_record(live) => "both identifiers lead to record {live}"
      :unknown_merge(merge) => "merge {merge} isn't known"
      :already_undone(merge) => "merge {merge} has already been undone"
      :full => "the redirect table is full"
    }
  }
}

pub type Table { works: Works, distinctions: Distinctions }

// Makes an empty table with room for `capacity` identifiers. It grows when it needs more.
pub fn Table.new(capacity: Capacity = 0) -> Table { with_limits(capacity, Limits {}) }

internal fn with_limits(capacity: Capacity, limits: Limits) -> Table {
  Table { works: Works(capacity, limits), distinctions: Distinctions() }
}

// Adds an identifier as a live record. If it's already known, this changes nothing and returns
// false.
pub inline fn Table.add(edit self, id: Id) -> ignorable Bool fails Refusal {
  if not @works.can_add() and not @has(id) { fail :full }
  @works.add(id)
}

// Whether an identifier has been added.
pub fn Table.has(self, id: Id) -> Bool { @works.has(id) }

// The number of known identifiers.
pub fn Table.size(self) -> Size { @works.size() }

// Returns the live record that an identifier leads to, or none if it isn't known. It shortens the
// chain that it follows, so that next time it takes one or two lookups.
pub inline fn Table.resolve(edit self, id: Id) -> Id? {
  claim never allocates

  @works.resolve(id)
}

// Resolves each reference, and returns the answers in the same order. On a large table it's faster
// than a loop over `resolve`.
pub fn Table.resolve_all(edit self, references: [Id]) -> List<Id?> {
  @works.resolve_all(references)
}

// Returns the same as `resolve`, for a caller that can't edit the table. It uses the shortcuts that
// are there, and makes none.
pub inline fn Table.peek(self, id: Id) -> Id? { @works.peek(id) }

// Returns a work's aliases in ascending order, given any of its identifiers, or none if that isn't
// known. The live record isn't among them.
pub fn Table.aliases(self, id: Id) -> List<Id>? { @works.history.retired_by(try @works.merges(id)) }

// Returns a work's merges, oldest first, given any of its identifiers, or none if that isn't known.
// Use it to find the one to undo. Those that are already undone are left out.
pub fn Table.merges(self, id: Id) -> List<Merge>? {
  var numbers = try @works.merges(id)
  numbers.sort_by_int(number => Int(number))
  numbers.map(number => {
    entry = @works.history.entry(number)
    Merge { id: MergeId(number), duplicate: entry.duplicate, into: entry.into }
  })
}

// Records that two identifiers are the same work. The record that `into` leads to stays live, and
// the one that `duplicate` leads to is redirected there, along with its aliases.
//
// If they already lead to the same record, no answer changes. The merge is still recorded, and
// keeps them together if an earlier one is undone.
//
// It's refused if it would join two identifiers that were declared distinct.
pub fn Table.merge(edit self, duplicate: Id, into: Id) -> ignorable MergeId fails Refusal {
  claim if fails {
    identical(@works.history, old @works.history) and identical(@distinctions, old @distinctions)
  }

  @works.prefetch(duplicate)
  @works.prefetch(into)
  @distinctions.prefetch(duplicate)
  retired = @live_record(duplicate)
  survivor = @live_record(into)
  if not @works.can_merge() { fail :full }
  conflict = @distinctions.prepare_merge(retired.id, survivor.id, edit @works)
  if conflict is some((a, b)) { fail :declared_distinct(a, b) }

  MergeId(@works.merge(duplicate, into, retired, survivor))
}

// Makes every answer what it would be if this merge alone had never been recorded. It takes time
// for each later merge of the same work, for the smaller side that this merge or those joined, and
// for each of the work's declarations.
pub fn Table.undo(edit self, merge: MergeId) fails Refusal { @undo_all([merge]) }

// Undoes all of these merges, or none if it refuses one. Their order and any repeats don't matter.
// Each work is replayed only once, so use this to take back a bad batch.
pub fn Table.undo_all(edit self, merges: [MergeId]) fails Refusal {
  claim fails == any merge in merges {
    not (old @works.history).has(u32(merge)) or (old @works.history).is_undone(u32(merge))
  }

  claim if fails { identical(self, old self) }

  for merge in merges {
    if not @works.history.has(u32(merge)) { fail :unknown_merge(merge) }
    if @works.history.is_undone(u32(merge)) { fail :already_undone(merge) }
  }

  // Fewer merges can't join more identifiers, so those that are replayed need no checking.
  spec before = @works.journal()
  affected = @works.undo(merges.map(merge => u32(merge)))
  @distinctions.refile_all(affected, edit @works, proof_only(before))
}

// Declares that two identifiers are different works, so that no merge can ever join them. The
// declaration stays with these two identifiers, whatever is later merged or undone.
//
// It's refused if they already lead to the same record. Undo the mistaken merge first.
pub fn Table.declare_distinct(edit self, a: Id, b: Id) fails Refusal {
  record = @live_record(a).id
  if @live_record(b).id == record { fail :same_record(record) }
  @distinctions.declare(a, b, edit @works)
}

// An unknown identifier is refused and not added, or a typing mistake could become a live record.
inline fn Table.live_record(edit self, id: Id) -> Record fails Refusal {
  @works.record(id) else fail :unknown_id(id)
}
