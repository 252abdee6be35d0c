// A plain version of the table, which is written from the spec's words and shares no code with it.
import /redirects { Id, Merge, MergeId, Refusal }
import /src/changes { Changes }

// It has no links or shortcuts. It keeps what the curators said, forgets a merge that's undone, and
// works out every answer from the start.
pub data Model {
  known: Set<Id> = Set(),
  merges: List<Merge> = [],
  merge_count: u32 = 0,
  declared: List<(Id, Id)> = [],
}

// Each known identifier's live record.
pub fn Model.answers(self) -> Map<Id, Id> {
  var answers = Map.of(@known.keys(), id => (id, id))
  for merge in @merges {
    (retired, survivor) = (answers[merge.duplicate], answers[merge.into])
    for id in @known {
      if answers[id] == retired { answers[id] = survivor }
    }
  }

  answers
}

fn Model.check_known(self, ids: [Id]) fails Refusal {
  for id in ids {
    if not @known.has(id) { fail :unknown_id(id) }
  }
}

fn Model.merge(edit self, duplicate: Id, into: Id) -> MergeId fails Refusal {
  @check_known([duplicate, into])
  answers = @answers()
  for (a, b) in @declared.sorted() {
    if answers[a] == answers[duplicate] and answers[b] == answers[into] {
      fail :declared_distinct(a, b)
    }
  }

  @merge_count += 1
  @merges.push(Merge { id: MergeId(@merge_count), duplicate, into })
  MergeId(@merge_count)
}

// It makes the merges singly in a copy, which it only keeps if none is refused.
fn Model.merge_all(edit self, duplicates: [Id], into: Id) -> List<MergeId> fails Refusal {
  var group = List<Id>()
  for i, id in duplicates {
    if id != into and not duplicates[..i].has(id) { group.push(id) }
  }

  @check_known(group + [into])
  var trial = copy self, numbers = List<MergeId>()
  for duplicate in group { numbers.push(trial.merge(duplicate, into)) }
  self = trial
  numbers
}

pub fn Model.undo(edit self, id: MergeId) fails Refusal {
  if not 1 <= u32(id) <= @merge_count { fail :unknown_merge(id) }
  at = @merges.find_where(merge => merge.id == id) else fail :already_undone(id)
  _ = @merges.remove(at)
}

fn Model.declare_distinct(edit self, a: Id, b: Id) fails Refusal {
  @check_known([a, b])
  answers = @answers()
  if answers[a] == answers[b] { fail :same_record(answers[a]) }
  @declared.extend([(a, b), (b, a)])
}

pub type Step =
  | add(Id)
  | resolve(Id)
  | merge(Id, Id)
  | merge_all(List<Id>, Id)
  | undo(MergeId)
  | declare_distinct(Id, Id)

pub type Outcome =
  | done
  | is_new(Bool)
  | resolved(Id?)
  | merged(MergeId)
  | merged_all(List<MergeId>)
  | refused(Refusal)

pub fn Model.perform(edit self, step: Step) -> Outcome fails Refusal {
  match step {
    :add(id) => return :is_new(@known.add(id))
    :resolve(id) => return :resolved(@answers().get(id))
    :merge(duplicate, into) => return :merged(@merge(duplicate, into))
    :merge_all(duplicates, into) => return :merged_all(@merge_all(duplicates, into))
    :undo(id) => @undo(id)
    :declare_distinct(a, b) => @declare_distinct(a, b)
  }

  :done
}

// Returns what a table would hold after these changes, or none if no table could hold that.
pub fn Model.after(take self, changes: Changes) -> Model? {
  for id in changes.added {
    if not @known.add(id) { return none }
  }

  for (duplicate, into) in changes.merges {
    @check_known([duplicate, into]) catch _ { return none }
    @merge_count += 1
    @merges.push(Merge { id: MergeId(@merge_count), duplicate, into })
  }

  for number in changes.undone {
    @undo(MergeId(number)) catch _ { return none }
  }

  for (a, b) in changes.declared {
    if @declared.has((a, b)) { return none }
    @declare_distinct(a, b) catch _ { return none }
  }

  answers = @answers()
  if @declared.any(((a, b)) => answers[a] == answers[b]) { none } else { self }
}
