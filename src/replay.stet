// Works out what becomes of a work when some of its merges are undone.
//
// Cutting a merge's link isn't enough to undo it. A later merge may have named an alias that the
// cut takes away, or may join the two halves again. So an undo rewinds the work to before that
// merge, and replays the rest. It does that in a small table of its own, since most of the replayed
// merges change no slot.
//
// A work's merges needn't be listed by number. It's enough that each comes after the merges that
// made its two records, since merges of separate works have the same effect in either order.
part of history

// A live record, and the merges that lead its aliases to it.
pub data Work { live: u64, merges: List<Number>, seam: Seam? = none }

// Where a merge put one work's list after another's, and what their live records were. While that
// merge is still the last, undoing it needs no replay.
pub data Seam { number: Number, at: Size, first: u64, second: u64 }

// Returns a work's remnants, which are the works that are left once its `undone_count` undone
// merges are taken out. It updates the other merges, and lists in `relinked` each that now retires
// a different record.
pub fn History.split(
  edit self,
  take work: Work,
  undone_count: Size,
  edit relinked: List<Number>,
) -> List<Work> {
  require not work.merges.is_empty()
  proved require work.is_whole_in(@journal) and relinked.is_empty()
  proved require @count_marked(work.merges) <= undone_count

  spec before = old @journal
  spec live = (old work).live

  claim @has_settled(old self, live)
  claim are_left_of(result, @journal, before, live)
  claim are_relinked(relinked, @journal, before, live)

  if work.seam is some(seam)
      and undone_count == 1
      and @is_undone(seam.number)
      and work.merges.last() == seam.number {
    return @cut(work, seam)
  }

  spec after = @settled(live)
  spec was = before.excerpt(work.merges)
  spec now = after.excerpt(work.merges)
  spec start = self
  proof @ready_to_replay(work)
  (kept_count, kept_live) = @rewind(work, undone_count, proof_only(was))
  proof @kept_alike(work, kept_count, kept_live)
  var forest = Forest(kept_live, kept_count > 0, work.merges.size - kept_count)
  prove has_replayed(forest, was, now, kept_count)

  joined = replay(
    edit @entries,
    edit forest,
    work.merges,
    kept_count,
    edit relinked,
    proof_only(was),
    proof_only(now),
  )
  proof start.replayed(work, kept_count, @entries, relinked)
  proof start.forest_is_final(work, kept_count, kept_live, forest, joined)
  @journal = proof_only(after)
  @share_out(work, kept_count, edit forest, joined, proof_only(before))
}

// Undoes the merge that made a seam.
fn History.cut(edit self, take work: Work, seam: Seam) -> List<Work> {
  proved require work.is_whole_in(@journal)
    and work.seam == seam
    and work.merges.last() == seam.number
  proved require @is_marked(seam.number) and @count_marked(work.merges) <= 1

  spec before = old @journal
  spec live = (old work).live
  spec merges = (old work).merges

  claim @has_settled(old self, live)
  claim are_left_of(result, @journal, before, live)
  claim are_relinked([], @journal, before, live)

  @settle_last(proof_only(work.live), proof_only(work.merges))
  work.merges.pop()
  second = Work { live: seam.second, merges: work.merges.split_off(seam.at) }
  proof @journal.seam_undone(before, live, merges, seam.at, seam.first, seam.second)
  [Work { live: seam.first, merges: take work.merges }, second]
}

// Tells the proof that a work's last merge, which is its only undone one, has been taken out of
// it. That changes no other entry, so this compiles to nothing.
pub inline fn History.settle_last(
  edit self,
  live: ProofOnly<u64>,
  merges: ProofOnly<List<Number>>,
) {
  proved require @journal.is_work(live, merges) and merges.size > 0
  proved require @is_marked(merges[merges.size - 1]) and @count_marked(merges) <= 1
  claim @has_settled(old self, live) and @journal.is_without_last(old @journal, merges)
  claim are_relinked([], @journal, old @journal, live)

  proof @last_settled(live, merges)
  @journal = proof_only(@settled(live))
}

// Returns how many of a work's first merges can stay as they are, and the live record that they
// lead to. Those are all of one work, so a later merge that names an identifier which no later
// merge introduced must mean that work.
fn History.rewind(self, work: Work, undone_count: Size, was: ProofOnly<Journal>) -> (Size, u64) {
  proved require are_told(@entries, work.merges, 0, work.merges.size, was)
    and was.size() == work.merges.size
  proved require every place in 1..=was.size() { was.stands(place) }
  proved require every id: u64 {
    not was.is_named_by(was.size(), id) or was.live(id) == work.live
  }

  proved require @count_marked(work.merges) <= undone_count
  claim result.0 <= work.merges.size and @count_marked(work.merges[..result.0]) == 0
  claim every id: u64 {
    not was.is_named_by(result.0, id) or was.live_at(result.0, id) == result.1
  }

  // `live` is the exclusive or of the live records of all the works that have merges.
  var count = work.merges.size, to_find = undone_count, work_count = 1, live = work.live
  spec var records: [u64] = [work.live]
  while to_find > 0 or work_count > 1 {
    invariant 0 <= count <= work.merges.size and @count_marked(work.merges[..count]) <= to_find
    invariant records.size == work_count and live == exclusive_or(records)

    count -= 1
    if work.merges.get(count - lookahead) is some(earlier) { @prefetch(earlier) }
    entry = @entry(work.merges[count])
    to_find -= Int(entry.status.is_undone)
    work_count += Int(entry.status.retires)
    work_count -= Int(entry.introduces_duplicate) + Int(entry.introduces_into)
    live ^= if entry.status.retires { entry.retired } else { 0 }
    live ^= if entry.introduces_duplicate { entry.duplicate } else { 0 }
    live ^= if entry.introduces_into { entry.into } else { 0 }
    proof step_back(records, was, count + 1, entry)
    spec records = records_before(records, entry)
  }

  (count, live)
}

// Makes the merges after the first `kept_count` again, and returns a node of each one's work. `was`
// and `now` are the journals of just this work's merges, before and after the undo.
fn replay(
  edit entries: [Entry],
  edit forest: Forest,
  merges: [Number],
  kept_count: Size,
  edit relinked: List<Number>,
  was: ProofOnly<Journal>,
  now: ProofOnly<Journal>,
) -> List<Node> {
  proved require kept_count <= merges.size and is_replayable(entries, merges, was, now)
  proved require has_replayed(forest, was, now, kept_count) and relinked.is_empty()
  proved require forest.first == 1 or now.live_at(kept_count, forest.lives[0]) == forest.lives[0]
  claim has_replayed(forest, was, now, merges.size)
  claim follows_on(forest, old forest, result, now, kept_count, merges.size)
  claim are_retold(entries, old entries, merges, kept_count, merges.size, now)
  claim lists_changes(relinked, merges, kept_count, merges.size, was, now)

  var joined = List<Node>()
  joined.reserve(merges.size - kept_count)
  for at in kept_count..merges.size {
    invariant are_retold(entries, old entries, merges, kept_count, at, now)
    invariant lists_changes(relinked, merges, kept_count, at, was, now)

    number = merges[at]
    spec earlier = forest
    (node, is_relinked) = replay_one(
      edit entries[Int(number) - 1],
      edit forest,
      proof_only(was),
      proof_only(now),
      proof_only(at + 1),
    )
    proof keeps_following(forest, earlier, old forest, joined, node, now, kept_count, at)
    joined.push(node)
    if is_relinked { relinked.push(number) }
  }

  joined
}

// Makes one merge again. Returns a node of its work, and whether it now retires a different record.
inline fn replay_one(
  edit entry: Entry,
  edit forest: Forest,
  was: ProofOnly<Journal>,
  now: ProofOnly<Journal>,
  place: ProofOnly<Int>,
) -> (Node, Bool) {
  proved require 1 <= place <= was.size()
    and now.is_part_of(was)
    and has_replayed(forest, was, now, place - 1)
  proved require entry.tells(was, place) and entry.status.is_undone == not now.stands(place)
  claim has_replayed(forest, was, now, place)
  claim takes_step(forest, old forest, result.0, now, place)
  claim entry.tells(now, place) and entry.is_filed_as(old entry)
  claim result.1 == now.retires_anew(was, place)

  spec start = forest
  proof { now.names_no_more(was, place - 1, entry.into) }

  survivor = forest.find(entry.into, entry.introduces_into)
  retired = forest.find(entry.duplicate, entry.introduces_duplicate)
  spec found = forest
  prove has_found(found, start, was, now, place)
  prove forest.lives[survivor] == now.survivor(place)
    and forest.lives[retired] == now.retired(place)
  if entry.status.is_undone {
    proof skips(found, start, survivor, was, now, place)
    return (survivor, false)
  }

  id = forest.live(retired)
  is_relinked = retired != survivor and (entry.status is :redundant or entry.retired != id)
  join = forest.join(retired, survivor)
  proof rejoins(forest, found, start, join.root, was, now, place)
  entry.retired = id
  entry.status = if retired == survivor { :redundant } else { :effective }
  entry.introduces_into = join.survivor_was_alone
  entry.introduces_duplicate = join.retired_was_alone
  (join.root, is_relinked)
}

// Returns a remnant for each work in the forest, with its share of the merges.
fn History.share_out(
  self,
  take work: Work,
  kept_count: Size,
  edit forest: Forest,
  joined: [Node],
  before: ProofOnly<Journal>,
) -> List<Work> {
  proved require @journal.undoes(before, work.live) and before.is_work(work.live, work.merges)
  proved require is_final(forest, joined, @journal, before, work, kept_count)
  proved require every number in work.merges { @is_marked(number) == not @journal.stands(number) }
  claim are_left_of(result, @journal, before, work.live)

  spec merges = work.merges
  spec live = work.live
  var kept = take work.merges
  rewound = kept.split_off(kept_count)
  var (remnants, remnant_of) = forest.remnants()
  if kept_count > 0 { remnants[remnant_of[0]].merges = kept }
  prove every remnant in remnants {
    remnant.merges == @journal.share(remnant.live, merges, kept_count)
  } by {
    @journal.share_of_kept(remnant.live, merges, kept_count, forest.lives[0])
  }

  for i, number in rewound {
    invariant every remnant in remnants {
      remnant.merges == @journal.share(remnant.live, merges, kept_count + i)
    }

    prove every remnant in remnants {
      @journal.share(remnant.live, merges, kept_count + i + 1)
        == remnant.merges + if @journal.belongs(number, remnant.live) { [number] } else { [] }
    } by {
      unfold @journal.share(remnant.live, merges, kept_count + i + 1)
    }

    if @is_undone(number) { continue }
    remnants[remnant_of[joined[i]]].merges.push(number)
  }

  prove every remnant in remnants { @journal.is_work(remnant.live, remnant.merges) } by {
    @journal.share_is_work(before, live, merges, remnant.live)
  }

  prove every id: u64 {
    before.live(id) != live or remnants[remnant_of[forest.node(id)]].live == @journal.live(id)
  }

  remnants
}
