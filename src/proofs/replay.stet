// Why an undo's replay gives the journal's answers.
part of history

pub spec fn Work.is_whole_in(self, journal: Journal) -> Bool {
  journal.is_work(@live, @merges)
    and if @seam is some(seam) {
      journal.is_seam(@live, @merges, seam.number, seam.at, seam.first, seam.second)
    } else {
      true
    }
}

pub spec fn are_apart(remnants: [Work]) -> Bool {
  every i, a in remnants {
    every j, b in remnants { i == j or a.live != b.live }
  }
}

// The remnants are the works that the journal now has in place of one that it had before.
pub spec fn are_left_of(remnants: [Work], journal: Journal, before: Journal, live: u64) -> Bool {
  are_apart(remnants)
    and (every remnant in remnants {
      remnant.seam is none
        and journal.is_work(remnant.live, remnant.merges)
        and before.live(remnant.live) == live
    })
    and every id: u64 {
      before.live(id) != live or any remnant in remnants { remnant.live == journal.live(id) }
    }
}

pub spec fn are_relinked(relinked: [Number], journal: Journal, before: Journal, live: u64) -> Bool {
  (every number in relinked { journal.retires(number) and before.work(number) == live })
    and every number: Number {
      not journal.retires_anew(before, number) or relinked.has(number)
    }
}

// The journal without this work's marked merges.
spec fn History.settled(self, live: u64) -> Journal {
  opaque

  claim result.undoes(@journal, live)
  claim every number: Int {
    result.stands(number)
      == (@journal.stands(number) and not (@is_marked(number) and @journal.work(number) == live))
  }

  Journal {
    merges: range_list(1, @journal.size() + 1).map(number => Logged {
      ..@journal.merge(number),
      stands: @journal.stands(number)
        and not (@is_marked(number) and @journal.work(number) == live),
    }),
  }
}

pub spec fn History.has_settled(self, before: History, live: u64) -> Bool {
  @has_taken_out(before, live) and @has_chains_of(before)
}

// The entries of other works still tell the truth.
proof fn others_still_tell(entry: Entry, after: Journal, before: Journal, live: u64, number: Int) {
  require after.undoes(before, live), 1 <= number <= before.size(), not before.belongs(number, live)
  require entry.tells(before, number)
  claim entry.tells(after, number) and not after.retires_anew(before, number)

  if before.stands(number) {
    before.joins(number, before.size())
    after.spares_others(before, live, number - 1, entry.duplicate)
    after.spares_others(before, live, number - 1, entry.into)
  }
}

proof fn History.last_settled(self, live: u64, merges: [Number]) {
  require @journal.is_work(live, merges), merges.size > 0
  require @is_marked(merges[merges.size - 1]), @count_marked(merges) <= 1

  spec after = @settled(live)

  claim after.is_without_last(@journal, merges) and are_faithful(@entries, after)
  claim are_relinked([], after, @journal, live)

  after.last_undone(@journal, live, merges)
  prove every number in 1..=@entries.size {
    @entries[number - 1].tells(after, number) and not after.retires_anew(@journal, number)
  } by {
    if not @journal.belongs(number, live) {
      others_still_tell(@entries[number - 1], after, @journal, live, number)
    }
  }
}

// Rewinding.

spec fn exclusive_or(ids: [u64]) -> u64 {
  if ids.size == 0 { 0 } else { exclusive_or(ids[..ids.size - 1]) ^ ids[ids.size - 1] }
}

proof fn cancels(a: u64, b: u64) { claim a ^ b ^ b == a }
proof fn commutes(a: u64, b: u64, c: u64) { claim a ^ b ^ c == a ^ c ^ b }

proof fn exclusive_or_with(ids: [u64], id: u64) {
  claim exclusive_or(ids + [id]) == exclusive_or(ids) ^ id
}

proof fn exclusive_or_without(ids: [u64], at: Int) {
  require 0 <= at < ids.size
  decreases ids.size
  claim exclusive_or(ids.without(at)) == exclusive_or(ids) ^ ids[at]

  // These steps spare a long search, which a program that imports this would have to repeat.
  front = ids[..ids.size - 1]
  last = ids[ids.size - 1]
  prove exclusive_or(ids) == exclusive_or(front) ^ last
  if at < ids.size - 1 {
    exclusive_or_without(front, at)
    prove ids.without(at) == front.without(at) + [last] and front[at] == ids[at]
    exclusive_or_with(front.without(at), last)
  } else {
    prove ids.without(at) == front
  }
}

spec fn has_all_records(records: [u64], was: Journal, count: Int) -> Bool {
  every id: u64 {
    not was.is_named_by(count, id) or records.has(was.live_at(count, id))
  }
}

spec fn records_before(records: [u64], entry: Entry) -> [u64] {
  opaque

  rest = if entry.introduces_into and records.find(entry.into) is some(at) {
    records.without(at)
  } else {
    records
  }

  if entry.status.retires and not entry.introduces_duplicate {
    rest + [entry.retired]
  } else {
    rest
  }
}

proof fn step_back(records: [u64], was: Journal, place: Int, entry: Entry) {
  require was.stands(place), entry.tells(was, place), has_all_records(records, was, place)

  spec earlier = records_before(records, entry)

  claim has_all_records(earlier, was, place - 1)
  claim earlier.size
    == records.size
      + Int(entry.status.retires)
      - Int(entry.introduces_duplicate)
      - Int(entry.introduces_into)
  claim exclusive_or(earlier)
    == exclusive_or(records)
      ^ (if entry.status.retires { entry.retired } else { 0 })
      ^ (if entry.introduces_duplicate { entry.duplicate } else { 0 })
      ^ (if entry.introduces_into { entry.into } else { 0 })

  was.alone(place - 1, entry.duplicate)
  was.alone(place - 1, entry.into)
  was.step(place, entry.into)
  prove records.has(was.survivor(place))
  prove not entry.introduces_duplicate
    or (entry.status.retires and entry.retired == entry.duplicate)
  at = records.find(entry.into) else 0
  rest = if entry.introduces_into { records.without(at) } else { records }
  exclusive_or_without(records, at)
  exclusive_or_with(rest, entry.retired)
  if entry.introduces_duplicate {
    prove earlier == rest
    cancels(exclusive_or(records), entry.retired)
  } else if entry.status.retires {
    prove earlier == rest + [entry.retired]
    commutes(exclusive_or(records), entry.into, entry.retired)
  } else {
    prove earlier == rest
  }

  prove every id: u64 {
    not was.is_named_by(place - 1, id) or earlier.has(was.live_at(place - 1, id))
  } by {
    was.alone(place - 1, id)
  }
}

// Replaying.

// The entries of the merges at these places in the list say what they do in the list's journal.
spec fn are_told(entries: [Entry], merges: [Number], from: Int, to: Int, excerpt: Journal) -> Bool {
  0 <= from and to <= merges.size and every i in from..to {
    1 <= merges[i] <= entries.size and entries[merges[i] - 1].tells(excerpt, i + 1)
  }
}

spec fn is_replayable(entries: [Entry], merges: [Number], was: Journal, now: Journal) -> Bool {
  was.size() == merges.size
    and now.is_part_of(was)
    and has_no_repeats(merges)
    and are_told(entries, merges, 0, merges.size, was)
    and every i, number in merges {
      entries[number - 1].status.is_undone == not now.stands(i + 1)
    }
}

// The forest has the identifiers that the first merges named, with the answers that they now give.
spec fn has_replayed(forest: Forest, was: Journal, now: Journal, count: Int) -> Bool {
  opaque

  (every id: u64 {
    if was.is_named_by(count, id) {
      forest.node(id) >= forest.first and forest.lives[forest.node(id)] == now.live_at(count, id)
    } else {
      forest.node(id) == 0
    }
  })
    and (every id: u64 {
      forest.lone.has(id) == (was.is_named_by(count, id) and not now.is_named_by(count, id))
    })
    and every node in forest.first..forest.size {
      was.is_named_by(count, forest.lives[node])
        and now.live_at(count, forest.lives[node]) == forest.lives[node]
    }
}

// The same, once it has found the identifiers of the merge at `place`, and before it joins them.
spec fn has_found(forest: Forest, start: Forest, was: Journal, now: Journal, place: Int) -> Bool {
  forest.first == start.first
    and forest.size >= start.size
    and (every node in 0..start.size { forest.lives[node] == start.lives[node] })
    and (every id: u64 {
      if was.is_named_by(place - 1, id) or was.names(place, id) {
        forest.node(id) >= forest.first
          and forest.lives[forest.node(id)] == now.live_at(place - 1, id)
      } else {
        forest.node(id) == 0
      }
    })
    and (every id: u64 {
      forest.lone.has(id)
        == ((was.is_named_by(place - 1, id) or was.names(place, id))
          and not now.is_named_by(place - 1, id))
    })
    and every node in forest.first..forest.size {
      (was.is_named_by(place - 1, forest.lives[node]) or was.names(place, forest.lives[node]))
        and now.live_at(place - 1, forest.lives[node]) == forest.lives[node]
    }
}

spec fn takes_step(forest: Forest, start: Forest, joined: Node, now: Journal, place: Int) -> Bool {
  forest.first == start.first
    and forest.size >= start.size
    and (every node in start.first..start.size {
      forest.lives[node] == now.live_at(place, start.lives[node])
    })
    and forest.first <= joined < forest.size
    and forest.lives[joined] == now.live_at(place, now.into(place))
}

proof fn skips(found: Forest, start: Forest, joined: Node, was: Journal, now: Journal, place: Int) {
  require place >= 1, has_found(found, start, was, now, place), not now.stands(place)
  require found.first <= joined < found.size, found.lives[joined] == now.survivor(place)
  claim has_replayed(found, was, now, place) and takes_step(found, start, joined, now, place)
}

proof fn rejoins(
  forest: Forest,
  found: Forest,
  start: Forest,
  joined: Node,
  was: Journal,
  now: Journal,
  place: Int,
) {
  require has_found(found, start, was, now, place), now.stands(place), now.is_part_of(was)
  require forest.has_nodes_of(found)
  require every node, live in found.lives {
    forest.lives[node] == if live == now.retired(place) { now.survivor(place) } else { live }
  }

  require identical(
    forest.lone,
    found.lone.without(now.retired(place)).without(now.survivor(place)),
  )
  require found.first <= joined < found.size
  require found.lives[joined] == now.retired(place) or found.lives[joined] == now.survivor(place)
  claim has_replayed(forest, was, now, place) and takes_step(forest, start, joined, now, place)
  claim found.lone.has(now.survivor(place)) == not now.is_named_by(place - 1, now.into(place))
  claim (now.retires(place) and found.lone.has(now.retired(place)))
    == (now.duplicate(place) != now.into(place)
      and not now.is_named_by(place - 1, now.duplicate(place)))

  was.steps(place)
  now.alone(place - 1, now.duplicate(place))
  now.alone(place - 1, now.into(place))
}

// Node 0 and each of the joined nodes have kept up with the merges.
spec fn follows_on(
  forest: Forest,
  start: Forest,
  joined: [Node],
  now: Journal,
  from: Int,
  to: Int,
) -> Bool {
  forest.first == start.first
    and (forest.first == 1 or forest.lives[0] == now.live_at(to, start.lives[0]))
    and joined.size == to - from
    and every i, node in joined {
      forest.first <= node < forest.size
        and forest.lives[node] == now.live_at(to, now.into(from + i + 1))
    }
}

proof fn keeps_following(
  forest: Forest,
  earlier: Forest,
  start: Forest,
  joined: [Node],
  node: Node,
  now: Journal,
  from: Int,
  to: Int,
) {
  require to >= 0,
    follows_on(earlier, start, joined, now, from, to),
    takes_step(forest, earlier, node, now, to + 1)
  claim follows_on(forest, start, joined + [node], now, from, to + 1)

  prove every id: u64 {
    now.live_at(to + 1, now.live_at(to, id)) == now.live_at(to + 1, id)
  } by {
    now.leads_on(to, to + 1, id)
  }
}

spec fn Entry.is_filed_as(self, other: Entry) -> Bool {
  @previous == other.previous and @status.is_undone == other.status.is_undone
}

// Just the entries at these places in the list were rewritten, and they now tell the truth.
spec fn are_retold(
  entries: [Entry],
  before: [Entry],
  merges: [Number],
  from: Int,
  to: Int,
  now: Journal,
) -> Bool {
  entries.size == before.size
    and are_told(entries, merges, from, to, now)
    and every at, entry in entries {
      entry.is_filed_as(before[at])
        and (entry == before[at] or any i in from..to { merges[i] == at + 1 })
    }
}

spec fn lists_changes(
  relinked: [Number],
  merges: [Number],
  from: Int,
  to: Int,
  was: Journal,
  now: Journal,
) -> Bool {
  0 <= from
    and to <= merges.size
    and (every number in relinked {
      any i in from..to { merges[i] == number and now.retires(i + 1) }
    })
    and every i in from..to { not now.retires_anew(was, i + 1) or relinked.has(merges[i]) }
}

// From the whole journal to the work's own, and back.

proof fn History.ready_to_replay(self, work: Work) {
  require @journal.is_work(work.live, work.merges), work.merges.size > 0

  spec was = @journal.excerpt(work.merges)
  spec now = @settled(work.live).excerpt(work.merges)

  claim is_replayable(@entries, work.merges, was, now)
  claim every id: u64 {
    was.is_named_by(was.size(), id) == (@journal.live(id) == work.live)
  }

  claim every id: u64 { @journal.live(id) != work.live or was.live(id) == work.live }

  @journal.list_replays(@journal, work.live, work.merges)
  prove every place in 1..=was.size() { @journal.belongs(work.merges[place - 1], work.live) }
  prove every i, number in work.merges { @entries[number - 1].tells(was, i + 1) }
  prove every id: u64 {
    was.is_named_by(was.size(), id) == (@journal.live(id) == work.live)
  } by {
    if was.is_named_by(was.size(), id) {
      @journal.joins(work.merges[was.naming(was.size(), id) - 1], @journal.size())
    }

    was.stays_named(1, was.size(), was.into(1))
    was.alone(was.size(), was.into(1))
    was.alone(was.size(), id)
  }
}

// The merges that are kept do what they did.
proof fn History.kept_alike(self, work: Work, kept_count: Size, kept_live: u64) {
  require @journal.is_work(work.live, work.merges), work.merges.size > 0
  require kept_count <= work.merges.size, @count_marked(work.merges[..kept_count]) == 0

  spec was = @journal.excerpt(work.merges)
  spec now = @settled(work.live).excerpt(work.merges)

  require every id: u64 {
    not was.is_named_by(kept_count, id) or was.live_at(kept_count, id) == kept_live
  }

  claim every place in 1..=kept_count { now.merge(place) == was.merge(place) }
  claim every id: u64 {
    now.live_at(kept_count, id) == was.live_at(kept_count, id)
      and now.is_named_by(kept_count, id) == was.is_named_by(kept_count, id)
  }

  claim if kept_count == 0 {
    every id: u64 { not was.is_named_by(0, id) }
  } else {
    was.is_named_by(kept_count, kept_live) and was.live_at(kept_count, kept_live) == kept_live
  }

  prove every id: u64 {
    now.live_at(kept_count, id) == was.live_at(kept_count, id)
      and now.is_named_by(kept_count, id) == was.is_named_by(kept_count, id)
  } by {
    now.same_start(was, kept_count, id)
  }

  if kept_count > 0 {
    was.stays_named(1, kept_count, was.into(1))
    was.alone(kept_count, was.into(1))
  }
}

proof fn History.replayed(
  self,
  work: Work,
  kept_count: Size,
  entries: [Entry],
  relinked: [Number],
) {
  require @journal.is_work(work.live, work.merges),
    work.merges.size > 0,
    kept_count <= work.merges.size

  spec after = @settled(work.live)
  spec was = @journal.excerpt(work.merges)
  spec now = after.excerpt(work.merges)

  require every place in 1..=kept_count { now.merge(place) == was.merge(place) }
  require are_retold(entries, @entries, work.merges, kept_count, work.merges.size, now)
  require lists_changes(relinked, work.merges, kept_count, work.merges.size, was, now)

  claim are_faithful(entries, after) and are_relinked(relinked, after, @journal, work.live)
  claim every number in work.merges { @is_marked(number) == not after.stands(number) }

  prove every number in 1..=entries.size {
    entries[number - 1].tells(after, number)
      and (not after.retires_anew(@journal, number) or relinked.has(Number(number)))
  } by {
    @one_replayed(work, kept_count, entries, relinked, Number(number))
  }
}

proof fn History.one_replayed(
  self,
  work: Work,
  kept_count: Size,
  entries: [Entry],
  relinked: [Number],
  number: Number,
) {
  require @journal.is_work(work.live, work.merges),
    work.merges.size > 0,
    kept_count <= work.merges.size

  spec after = @settled(work.live)
  spec was = @journal.excerpt(work.merges)
  spec now = after.excerpt(work.merges)

  require every place in 1..=kept_count { now.merge(place) == was.merge(place) }
  require are_retold(entries, @entries, work.merges, kept_count, work.merges.size, now)
  require lists_changes(relinked, work.merges, kept_count, work.merges.size, was, now)
  require 1 <= number <= entries.size

  claim entries[number - 1].tells(after, number)
  claim not after.retires_anew(@journal, number) or relinked.has(number)

  if work.merges.find(number) is some(at) {
    @journal.place_replays(@journal, work.live, work.merges, at)
    after.place_replays(@journal, work.live, work.merges, at)
    if at < kept_count {
      now.same_start(was, at, was.duplicate(at + 1))
      now.same_start(was, at, was.into(at + 1))
    }
  } else {
    others_still_tell(@entries[number - 1], after, @journal, work.live, number)
  }
}

// The forest has the works that are left, and says which of them each merge belongs to.
spec fn is_final(
  forest: Forest,
  joined: [Node],
  journal: Journal,
  before: Journal,
  work: Work,
  kept_count: Size,
) -> Bool {
  forest.first == Int(kept_count == 0)
    and joined.size == work.merges.size - kept_count
    and (every i in 0..kept_count { journal.belongs(work.merges[i], forest.lives[0]) })
    and (every i, node in joined {
      forest.first <= node < forest.size
        and forest.lives[node] == journal.work(work.merges[kept_count + i])
    })
    and (every node in forest.first..forest.size {
      journal.live(forest.lives[node]) == forest.lives[node]
        and before.live(forest.lives[node]) == work.live
    })
    and every id: u64 {
      before.live(id) != work.live
        or (forest.node(id) >= forest.first and forest.lives[forest.node(id)] == journal.live(id))
    }
}

proof fn History.forest_is_final(
  self,
  work: Work,
  kept_count: Size,
  kept_live: u64,
  forest: Forest,
  joined: [Node],
) {
  require @journal.is_work(work.live, work.merges),
    work.merges.size > 0,
    kept_count <= work.merges.size

  spec after = @settled(work.live)
  spec was = @journal.excerpt(work.merges)
  spec now = after.excerpt(work.merges)

  require every place in 1..=kept_count { now.merge(place) == was.merge(place) }
  require every id: u64 {
    not now.is_named_by(kept_count, id) or now.live_at(kept_count, id) == kept_live
  }

  require has_replayed(forest, was, now, work.merges.size), forest.first == Int(kept_count == 0)
  require kept_count == 0 or forest.lives[0] == now.live(kept_live)
  require joined.size == work.merges.size - kept_count
  require every i, node in joined {
    forest.first <= node < forest.size and forest.lives[node] == now.work(kept_count + i + 1)
  }

  claim is_final(forest, joined, after, @journal, work, kept_count)

  @ready_to_replay(work)
  after.list_replays(@journal, work.live, work.merges)

  prove every i in 0..kept_count { after.belongs(work.merges[i], forest.lives[0]) } by {
    now.stays_named(i + 1, kept_count, now.into(i + 1))
    now.leads_on(kept_count, now.size(), now.into(i + 1))
  }
}
