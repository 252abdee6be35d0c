// Sends old citation identifiers to their current records.

pub module

part rules, saving, src/proofs/saving

import ./src/changes { Changes }
import ./src/distinctions { Distinctions }
import ./src/encoding
import ./src/history { History, Number }
import ./src/journal
import ./src/pair { Pair }
import ./src/point { Point }
import ./src/sequence { Sequence, joined, joins_one_more }
import ./src/slots
import ./src/works { Limits, Record, Works }

// Any value can be an identifier, including 0.
pub type Id = u64

// A number of identifiers. A table holds about 2.8 billion at most.
pub type Capacity = slots.Capacity

// Merges are numbered from 1 in the order that they're recorded. A number is never used again,
// unless the table is opened from pieces that lack its merge. So store a piece that holds a merge
// before you hand out its number.
pub type MergeId = distinct u32

// A merge, with its identifiers as the curator named them.
pub data Merge { id: MergeId, duplicate: Id, into: Id }

// Why a request was refused. A refusal never changes an answer.
pub type Refusal =
  | unknown_id(Id)
  // The declaration that stops a merge, with the duplicate's side first.
  | declared_distinct(Id, Id)
  | same_record(Id)  // The live record that both identifiers of a declaration lead to.
  | unknown_merge(MergeId)
  | already_undone(MergeId)
  | full         // The table has run out of 32-bit numbers for its slots or its merges.
  | never_saved  // An update needs a save or an opening to start from.

Refusal is Shown {
  fn text(self) -> Text {
    match self {
      :unknown_id(id) => "identifier {id} isn't known"
      :declared_distinct(a, b) => "{a} and {b} were declared distinct"
      :same_record(live) => "both identifiers lead to record {live}"
      :unknown_merge(merge) => "merge {merge} isn't known"
      :already_undone(merge) => "merge {merge} has already been undone"
      :full => "the redirect table is full"
      :never_saved => "the redirect table has never been saved or opened"
    }
  }
}

// The claims below are in the terms that rules.stet defines.
pub type Table { works: Works, distinctions: Distinctions, unsaved: Unsaved? = none }
  claim @works.is_sound() and @works.history.is_at_rest()
  claim @distinctions.hold_in(@works.journal()) and @distinctions.are_known_to(@works)
  claim if @unsaved is some(unsaved) { unsaved.completes(@works, @distinctions) }
  // Only a save or an update changes what the caller has been given.
  claim every pub method except [save, update] { @stored() == (old self).stored() }
  // No identifier or declaration is ever lost.
  claim every method { @keeps_all_of(old self) }

// Makes an empty table with room for `capacity` identifiers. It grows when it needs more.
pub fn Table.new(capacity: Capacity = 0) -> Table {
  claim result.is_new()
    and result.max_size() == 2_863_311_528
    and result.max_merges() == 4_294_967_295
  claim terminates
  claim never panics

  with_limits(capacity, Limits {})
}

internal fn with_limits(capacity: Capacity, limits: Limits) -> Table {
  claim result.is_new() and result.works.limits == limits

  Table { works: Works(capacity, limits), distinctions: Distinctions() }
}

// Adds an identifier as a live record. If it's already known, this changes nothing and returns
// false.
pub inline fn Table.add(edit self, id: Id) -> ignorable Bool fails Refusal {
  claim fails == (not (old self).knows(id) and (old self).size() >= @max_size())
  claim if fails { fails :full and identical(self, old self) }
  claim if succeeds {
    result == not (old self).knows(id) and @size() == (old self).size() + Int(result)
  }

  claim if succeeds { @answer(id) == ((old self).answer(id) else id) }
  claim every other: Id { other == id or @answer(other) == (old self).answer(other) }
  claim @has_merges_of(old self) and @has_declarations_of(old self)
  claim terminates
  claim never panics except [slots.stamped]

  proof if not @knows(id) { @works.unknown_is_alone(id) }
  if not @works.can_add() and not @has(id) { fail :full }
  is_new = @works.add(id)
  if is_new and edit @unsaved is some(unsaved) { unsaved.added.push(id) }
  is_new
}

// Whether an identifier has been added.
pub fn Table.has(self, id: Id) -> Bool {
  claim result == @knows(id)
  claim terminates
  claim never panics

  @works.has(id)
}

// The number of known identifiers.
pub fn Table.size(self) -> Size { @works.size() }

// Returns the live record that an identifier leads to, or none if it isn't known. It shortens the
// chain that it follows, so that next time it takes one or two lookups.
pub inline fn Table.resolve(edit self, id: Id) -> Id? {
  claim result == @answer(id) and @is_as(old self)
  claim @works.is_short(id) and @works.keeps_shortcuts_of(old @works)
  claim terminates
  claim never panics
  claim never allocates

  @works.resolve(id)
}

// Resolves each reference, and returns the answers in the same order. On a large table it's faster
// than a loop over `resolve`.
pub fn Table.resolve_all(edit self, references: [Id]) -> List<Id?> {
  claim result.size == references.size and every i, id in references { result[i] == @answer(id) }
  claim @is_as(old self)
  claim @works.keeps_shortcuts_of(old @works) and every id in references { @works.is_short(id) }
  claim terminates
  claim never panics

  @works.resolve_all(references)
}

// Returns the same as `resolve`, for a caller that can't edit the table. It uses the shortcuts that
// are there, and makes none, but never has more than one link to follow.
pub inline fn Table.peek(self, id: Id) -> Id? {
  claim result == @answer(id)
  claim terminates
  claim never panics

  @works.peek(id)
}

// Returns a work's aliases in ascending order, given any of its identifiers, or none if that isn't
// known. The live record isn't among them.
pub fn Table.aliases(self, id: Id) -> List<Id>? {
  claim (result is not none) == @knows(id)
  claim if result is some(aliases) { @are_aliases(aliases, id) }
  claim terminates
  claim never panics

  merges = try @works.merges(id)
  prove every other: Id { @works.live(other) != @works.live(id) or @knows(other) } by {
    @works.knows_live(id)
  }

  @works.history.retired_by(merges, proof_only(@works.live(id)))
}

// Returns a work's merges, oldest first, given any of its identifiers, or none if that isn't known.
// Use it to find the one to undo. Those that are already undone are left out.
pub fn Table.merges(self, id: Id) -> List<Merge>? {
  claim (result is not none) == @knows(id)
  claim if result is some(merges) { @are_merges(merges, id) }
  claim terminates
  claim never panics

  var numbers = try @works.merges(id)
  proof {
    @journal().lists(@works.live(id), numbers)
    @journal().lists_once(@works.live(id), numbers)
  }

  numbers.sort_by_int(number => Int(number))
  prove every j in 0..numbers.size {
    every i in 0..j { numbers[i] < numbers[j] }
  }

  numbers.map(number => {
    entry = @works.history.entry(number)
    Merge { id: MergeId(number), duplicate: entry.duplicate, into: entry.into }
  })
}

// Records that two identifiers are the same work. The record that `into` leads to stays live, and
// the one that `duplicate` leads to is redirected there, along with its aliases.
//
// If they already lead to the same record, no answer changes. The merge is still recorded, and
// keeps them together if an earlier one is undone.
//
// It's refused if it would join two identifiers that were declared distinct.
pub fn Table.merge(edit self, duplicate: Id, into: Id) -> ignorable MergeId fails Refusal {
  spec before = old self

  claim fails == not before.can_merge(duplicate, into)
  claim if fails refusal {
    before.refuses_merge(duplicate, into, refusal) and @is_as(before)
  }

  claim if succeeds {
    @journal() == before.journal().with_merge(duplicate, into) and u32(result) == @journal().size()
  }

  claim every id: Id {
    @answer(id)
      == if succeeds and before.answer(id) == before.answer(duplicate) {
        before.answer(into)
      } else {
        before.answer(id)
      }
  }

  claim @has_ids_of(before) and @has_declarations_of(before)
  claim terminates
  claim never panics except [slots.stamped, History.count_joined]

  @works.prefetch(duplicate)
  @works.prefetch(into)
  @distinctions.prefetch(duplicate)
  retired = @live_record(duplicate)
  survivor = @live_record(into)
  if not @works.can_merge() { fail :full }
  declaration = @distinctions.prepare_merge(retired.id, survivor.id, edit @works)
  if declaration is some((a, b)) { fail :declared_distinct(a, b) }
  proof {
    @distinctions.merged(before.distinctions, before.journal(), duplicate, into)
    before.journal().appended(duplicate, into)
  }

  prove @works.can_join(duplicate, into, retired, survivor)
  MergeId(@works.merge(duplicate, into, retired, survivor))
}

// Merges each duplicate into one identifier, in the list's order, and returns the merges' numbers.
// They're ordinary merges, which can be undone singly or by `undo_all`. A duplicate that's listed
// again counts at its first place, and `into` itself is skipped.
//
// If any of the merges would be refused, none is made. That includes two duplicates that were
// declared distinct from each other.
pub fn Table.merge_all(edit self, duplicates: [Id], into: Id) -> ignorable List<MergeId>
    fails Refusal {
  spec before = old self
  spec merged = merged_in(duplicates, into)

  claim fails == not before.can_merge_all(duplicates, into)
  claim if fails refusal {
    before.refuses_group(duplicates, into, refusal) and @is_as(before)
  }

  claim if succeeds { @journal() == before.journal().with_merges(merged, into) }
  claim if succeeds {
    result.size == merged.size
      and every i, number in result { u32(number) == before.journal().size() + i + 1 }
  }

  claim every id: Id {
    @answer(id)
      == if succeeds and before.journal().is_in_group(id, duplicates, into) {
        before.answer(into)
      } else {
        before.answer(id)
      }
  }

  claim @has_ids_of(before) and @has_declarations_of(before)
  claim terminates
  claim never panics except [slots.stamped, History.count_joined]

  // Every check comes first, since a merge's number stays used even if it's undone.
  for i, duplicate in duplicates {
    invariant every other in duplicates[..i] { other == into or @knows(other) }

    if duplicate != into and not @has(duplicate) { fail :unknown_id(duplicate) }
  }

  if not @has(into) { fail :unknown_id(into) }
  group = to_merge(duplicates, into)
  if not @works.can_merge(group.size) { fail :full }
  prove every id: Id {
    @journal().is_in_group(id, group, into) == @journal().is_in_group(id, duplicates, into)
  }

  declaration = @distinctions.declaration_against(group, into, edit @works)
  if declaration is some((a, b)) { fail :declared_distinct(a, b) }
  numbers = @merge_each(group, into)
  prove every id: Id {
    not before.journal().is_in_group(id, group, into) or before.knows(id)
  } by {
    before.works.knows_live(id)
  }

  numbers
}

// Returns the duplicates that get a merge.
fn to_merge(duplicates: [Id], into: Id) -> List<Id> {
  claim result == merged_in(duplicates, into)

  var group = List<Id>(), seen = Set<Id>()
  group.reserve(duplicates.size)
  seen.reserve(duplicates.size)
  for i, duplicate in duplicates {
    invariant every id: Id { seen.has(id) == (id != into and duplicates[..i].has(id)) }

    if duplicate != into and seen.add(duplicate) { group.push(duplicate) }
  }

  group
}

// Makes the merges of a group that has passed every check, so none of them is refused.
fn Table.merge_each(edit self, group: [Id], into: Id) -> List<MergeId> fails Refusal {
  spec before = old self

  proved require @knows_group(group, into) and @journal().size() + group.size <= @max_merges()
  proved require every a: Id {
    every b: Id { not @would_gather(group, into, a, b) }
  }

  claim succeeds and @journal() == before.journal().with_merges(group, into)
  claim if succeeds {
    result.size == group.size
      and every i, number in result { u32(number) == before.journal().size() + i + 1 }
  }

  claim @journal().has_gathered(before.journal(), group, into)
  claim @has_ids_of(before) and @has_declarations_of(before) and @stored() == before.stored()
  claim never panics except [slots.stamped, History.count_joined]

  var numbers = List<MergeId>()
  numbers.reserve(group.size)
  for i, duplicate in group {
    // The table holds what the single merges would have given so far.
    invariant @journal() == before.journal().with_merges(group[..i], into)
    invariant @journal().size() == before.journal().size() + i and numbers.size == i

    // So far only the group's own works are joined, and no declaration lies between any of those.
    proof before.journal().gathers(group[..i], into)
    numbers.push(@merge(duplicate, into))
  }

  proof before.journal().gathers(group, into)
  numbers
}

// Makes every answer what it would be if this merge alone had never been recorded. It takes time
// for each later merge of the same work, for the smaller side that this merge or those joined, and
// for each of the work's declarations.
pub fn Table.undo(edit self, merge: MergeId) fails Refusal {
  spec before = old self

  claim fails == not before.stands(merge)
  claim if fails refusal {
    before.refuses_undo([merge], refusal) and identical(self, before)
  }

  claim if succeeds { @journal().has_undone(before.journal(), [u32(merge)]) }
  claim if succeeds {
    every id: Id {
      not @knows(id) or @answer(id) == before.journal().without(u32(merge)).live(id)
    }
  }

  claim @has_ids_of(before) and @has_declarations_of(before)
  claim terminates

  @undo_all([merge])
  prove every id: Id {
    @journal().live(id) == before.journal().without(u32(merge)).live(id)
  } by {
    @journal().leaves_no_trace(before.journal(), u32(merge), @journal().size(), id)
  }
}

// Undoes all of these merges, or none if it refuses one. Their order and any repeats don't matter.
// Each work is replayed only once, so use this to take back a bad batch.
pub fn Table.undo_all(edit self, merges: [MergeId]) fails Refusal {
  spec before = old self

  claim fails == any merge in merges { not before.stands(merge) }
  claim if fails refusal {
    before.refuses_undo(merges, refusal) and identical(self, before)
  }

  claim if succeeds {
    @journal().has_undone(before.journal(), merges.map(merge => u32(merge)))
  }

  claim @has_ids_of(before) and @has_declarations_of(before)
  claim terminates

  for merge in merges {
    if not @works.history.has(u32(merge)) { fail :unknown_merge(merge) }
    if @works.history.is_undone(u32(merge)) { fail :already_undone(merge) }
  }

  // Fewer merges can't join more identifiers, so those that are replayed need no checking.
  numbers = merges.map(merge => u32(merge))
  affected = @works.undo(numbers)
  @distinctions.follow_undo(affected, edit @works, proof_only(before.journal()))
  if edit @unsaved is some(unsaved) { unsaved.undone.extend(numbers) }
}

// Declares that two identifiers are different works, so that no merge can ever join them. The
// declaration is permanent, and stays with these two identifiers whatever is merged or undone.
//
// It's refused if they already lead to the same record. Undo the mistaken merge first.
pub fn Table.declare_distinct(edit self, a: Id, b: Id) fails Refusal {
  spec before = old self

  claim fails == not (@knows(a) and @knows(b) and @answer(a) != @answer(b))
  claim if fails refusal { @refuses_declaration(a, b, refusal) and @is_as(before) }
  claim if succeeds { @has_declared(before, a, b) }
  claim @has_ids_of(before) and @has_merges_of(before)
  claim terminates
  claim never panics

  record = @live_record(a).id
  if @live_record(b).id == record { fail :same_record(record) }
  is_new = @distinctions.declare(a, b, edit @works)
  if is_new and edit @unsaved is some(unsaved) { unsaved.declared.push((min(a, b), max(a, b))) }
}

// An unknown identifier is refused and not added, or a typing mistake could become a live record.
inline fn Table.live_record(edit self, id: Id) -> Record fails Refusal {
  claim @works.differs_only_in_shortcuts(old @works) and identical(@distinctions, old @distinctions)
  claim fails == not @knows(id)
  claim if fails refusal { refusal == :unknown_id(id) }
  claim if succeeds { @works.is_record(result) and result.id == @works.live(id) }

  @works.record(id) else fail :unknown_id(id)
}
