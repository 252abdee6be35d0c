// Why an undo can go by a work's list, though that isn't in the order that its merges were made.
part of journal

// The journal of just these merges, in this order.
pub spec fn Journal.excerpt(self, merges: [u32]) -> Journal {
  opaque

  claim result.size() == merges.size
  claim every place in 1..=merges.size { result.merge(place) == @merge(merges[place - 1]) }

  Journal { merges: merges.map(number => @merge(number)) }
}

// The merges that concern any one identifier are listed in order.
proof fn Journal.in_order(self, merges: [u32], i: Int, j: Int, id: u64) {
  require @is_ordered(merges), 0 <= i < j < merges.size
  claim if @touches(merges[i], id) and @touches(merges[j], id) { merges[i] < merges[j] }

  if merges[j] < merges[i] { @stay_joined(merges[j], merges[i], id, @into(merges[j])) }
}

proof fn Journal.is_listed(self, before: Journal, live: u64, merges: [u32], number: Int, id: u64) {
  require @undoes(before, live), before.is_work(live, merges), @size() <= u32.max_value()
  require before.live(id) == live, @stands(number), @touches(number, id)
  claim merges.has(u32(number))

  unfold before.is_work(live, merges)
  @stays_within(before, live, number, id)
}

// The first `count` of the list are, as far as this identifier goes, the merges up to `number`.
spec fn Journal.is_level(self, merges: [u32], count: Int, number: Int, id: u64) -> Bool {
  every i, listed in merges {
    if @stands(listed) and @touches(listed, id) { (listed <= number) == (i < count) }
  }
}

proof fn Journal.level_before(self, merges: [u32], at: Int, id: u64) {
  require @is_ordered(merges), 0 <= at < merges.size, @touches(merges[at], id)
  claim @is_level(merges, at, merges[at] - 1, id)

  prove every i, listed in merges {
    not @touches(listed, id) or (listed < merges[at]) == (i < at)
  } by {
    if i != at { @in_order(merges, min(i, at), max(i, at), id) }
  }
}

// Where the two are level they give the same answer. It goes back past any merge that doesn't touch
// the identifier, and otherwise both end with the same merge, which finds the same two records.
proof fn Journal.level_agrees(
  self,
  before: Journal,
  live: u64,
  merges: [u32],
  count: Int,
  number: Int,
  id: u64,
) {
  require @undoes(before, live), before.is_work(live, merges), @size() <= u32.max_value()
  require 0 <= count <= merges.size, 0 <= number <= @size(), before.live(id) == live
  require @is_level(merges, count, number, id)
  decreases (count, number)

  spec excerpt = @excerpt(merges)

  claim excerpt.live_at(count, id) == @live_at(number, id)
  claim excerpt.is_named_by(count, id) == @is_named_by(number, id)

  if number > 0 {
    if not (@stands(number) and @touches(number, id)) {
      @level_agrees(before, live, merges, count, number - 1, id)
      return
    }

    @is_listed(before, live, merges, number, id)
  }

  if count == 0 { return }

  last = merges[count - 1]
  if not @stands(last) {
    @level_agrees(before, live, merges, count - 1, number, id)
    return
  }

  @stays_ordered(before, live, merges)
  @joins(last, last)
  @level_before(merges, count - 1, @duplicate(last))
  @level_agrees(before, live, merges, count - 1, last - 1, @duplicate(last))
  @level_agrees(before, live, merges, count - 1, last - 1, @into(last))
  if @touches(last, id) {
    @level_agrees(before, live, merges, count - 1, last - 1, id)
  } else {
    @level_agrees(before, live, merges, count - 1, number, id)
    if number < last { @leads_on(number, last - 1, id) } else { @was_live(last, number, id) }
  }
}

// The merge at `place` in an excerpt does just what it does in the whole journal.
pub spec fn Journal.does_the_same(self, place: Int, whole: Journal, number: Int) -> Bool {
  @merge(place) == whole.merge(number)
    and (not whole.stands(number)
      or (@retired(place) == whole.retired(number)
        and @survivor(place) == whole.survivor(number)
        and @is_named_by(place - 1, @duplicate(place))
          == whole.is_named_by(number - 1, @duplicate(place))
        and @is_named_by(place - 1, @into(place)) == whole.is_named_by(number - 1, @into(place))))
}

// Replaying a work's list gives the journal's answers, even with some of those merges undone.
pub proof fn Journal.list_replays(self, before: Journal, live: u64, merges: [u32]) {
  require @undoes(before, live), before.is_work(live, merges), @size() <= u32.max_value()

  spec excerpt = @excerpt(merges)

  claim every id: u64 { before.live(id) != live or excerpt.live(id) == @live(id) } by {
    if before.live(id) == live {
      @level_agrees(before, live, merges, merges.size, @size(), id)
    }
  }

  claim every i, number in merges { excerpt.does_the_same(i + 1, self, number) } by {
    @place_replays(before, live, merges, i)
  }
}

pub proof fn Journal.place_replays(self, before: Journal, live: u64, merges: [u32], at: Int) {
  require @undoes(before, live), before.is_work(live, merges), @size() <= u32.max_value()
  require 0 <= at < merges.size
  claim @excerpt(merges).does_the_same(at + 1, self, merges[at])

  number = merges[at]
  if not @stands(number) { return }
  @level_before(merges, at, @duplicate(number))
  @level_agrees(before, live, merges, at, number - 1, @duplicate(number))
  @level_agrees(before, live, merges, at, number - 1, @into(number))
}

// Those of the first `count` merges that belong to a work.
pub spec fn Journal.share(self, live: u64, merges: [u32], count: Int) -> [u32] {
  opaque

  require 0 <= count <= merges.size
  decreases count

  if count == 0 { return [] }
  last = merges[count - 1]
  @share(live, merges, count - 1) + if @belongs(last, live) { [last] } else { [] }
}

proof fn Journal.share_is_ordered(self, live: u64, merges: [u32], count: Int) {
  require 0 <= count <= merges.size, @is_ordered(merges)
  decreases count

  spec share = @share(live, merges, count)

  claim every number in share { @belongs(number, live) and merges[..count].has(number) }
  claim every i in 0..count { not @belongs(merges[i], live) or share.has(merges[i]) }
  claim @is_ordered(share)

  if count > 0 { @share_is_ordered(live, merges, count - 1) }
}

// Sharing out a work's list, in its order, gives the lists of the works that an undo leaves.
pub proof fn Journal.share_is_work(self, before: Journal, live: u64, merges: [u32], remnant: u64) {
  require @undoes(before, live), before.is_work(live, merges)
  require @live(remnant) == remnant, before.live(remnant) == live
  claim @is_work(remnant, @share(remnant, merges, merges.size))

  @stays_ordered(before, live, merges)
  @share_is_ordered(remnant, merges, merges.size)
}

pub proof fn Journal.share_of_kept(self, live: u64, merges: [u32], count: Int, kept: u64) {
  require 0 <= count <= merges.size, every i in 0..count { @belongs(merges[i], kept) }
  decreases count
  claim @share(live, merges, count) == if live == kept { merges[..count] } else { [] }

  if count > 0 { @share_of_kept(live, merges, count - 1, kept) }
}

// The last in a work's list is its latest merge, so undoing that goes back to just before it.
pub proof fn Journal.last_undone(self, before: Journal, live: u64, merges: [u32]) {
  require merges.size > 0, before.is_work(live, merges), @size() <= u32.max_value()
  require @is_without_last(before, merges)

  spec last = merges[merges.size - 1]

  claim @undoes(before, live) and before.belongs(last, live) and before.survivor(last) == live
  claim every number in merges[..merges.size - 1] { number < last }
  claim every number in last + 1..=@size() { not before.belongs(number, live) }
  claim every number in 0..last {
    every id: u64 {
      @live_at(number, id) == before.live_at(number, id)
        and @is_named_by(number, id) == before.is_named_by(number, id)
    }
  }

  claim every id: u64 {
    if before.live(id) == live {
      @live(id) == before.live_at(last - 1, id)
        and (@live(id) == live or @live(id) == before.retired(last))
    } else {
      @live(id) == before.live(id)
    }
  }

  before.last_is_latest(live, merges, @size())

  before.at_rest(before, live, last, @size(), @into(last))

  prove every id: u64 {
    if before.live(id) == live {
      @live(id) == before.live_at(last - 1, id)
        and (@live(id) == live or @live(id) == before.retired(last))
    } else {
      @live(id) == before.live(id)
    }
  } by {
    if before.live(id) == live {
      before.at_rest(before, live, last, @size(), id)
      @at_rest(before, live, last - 1, @size(), id)
    } else {
      @spares_others(before, live, @size(), id)
    }
  }
}

pub spec fn Journal.is_without_last(self, before: Journal, merges: [u32]) -> Bool {
  merges.size > 0 and @size() == before.size() and every number in 1..=@size() {
    @duplicate(number) == before.duplicate(number)
      and @into(number) == before.into(number)
      and @stands(number) == (before.stands(number) and number != merges[merges.size - 1])
  }
}

// Some of the works that undoing the last merge leaves have a stretch of the list as it stands.
pub proof fn Journal.stretch_is_work(
  self,
  before: Journal,
  live: u64,
  merges: [u32],
  from: Int,
  to: Int,
  remnant: u64,
) {
  require before.is_work(live, merges), @size() <= u32.max_value(), @is_without_last(before, merges)
  require 0 <= from <= to < merges.size, @live(remnant) == remnant, before.live(remnant) == live
  require every i in 0..merges.size - 1 { (@work(merges[i]) == remnant) == (from <= i < to) }
  claim @is_work(remnant, merges[from..to])

  @stays_ordered(before, live, merges)
}

pub proof fn Journal.seam_undone(
  self,
  before: Journal,
  live: u64,
  merges: [u32],
  at: Int,
  first: u64,
  second: u64,
) {
  require before.is_work(live, merges), @size() <= u32.max_value(), @is_without_last(before, merges)
  require 0 <= at < merges.size,
    before.is_seam(live, merges, merges[merges.size - 1], at, first, second)
  claim first != second and before.live(first) == live and before.live(second) == live
  claim @is_work(first, merges[..at]) and @is_work(second, merges[at..merges.size - 1])
  claim every id: u64 {
    before.live(id) != live or @live(id) == first or @live(id) == second
  }

  last = merges[merges.size - 1]
  @last_undone(before, live, merges)
  before.joins(last, @size())
  before.was_live(last - 1, last - 1, before.duplicate(last))
  prove every i in 0..merges.size - 1 {
    @work(merges[i]) == if i < at { first } else { second }
  } by {
    prove before.belongs(merges[i], live)
  }

  @stretch_is_work(before, live, merges, 0, at, first)
  @stretch_is_work(before, live, merges, at, merges.size - 1, second)
}

// The merge changed nothing, or did no more than add one alias.
pub spec fn Journal.can_peel(self, number: Int) -> Bool {
  not @retires(number) or not @is_named_by(number - 1, @duplicate(number))
}

pub proof fn Journal.peeled(self, before: Journal, live: u64, merges: [u32]) {
  spec last = merges.last() else 0
  spec alias = before.duplicate(last)

  require before.is_work(live, merges), @size() <= u32.max_value(), @is_without_last(before, merges)
  require before.can_peel(last)

  claim @is_work(live, merges[..merges.size - 1]) and before.stands(last)
  claim every id: u64 {
    @live(id) == if before.retires(last) and id == alias { id } else { before.live(id) }
  }

  claim not before.retires(last)
    or (@is_work(alias, []) and alias != live and before.live(alias) == live)
  claim every number in merges[..merges.size - 1] { @work(number) == live }

  @last_undone(before, live, merges)
  before.joins(last, @size())
  before.alone(last - 1, alias)
  prove every id: u64 {
    @live(id) == if before.retires(last) and id == alias { id } else { before.live(id) }
  } by {
    before.alone(last - 1, id)
  }

  prove every i in 0..merges.size - 1 { @work(merges[i]) == live } by {
    before.stays_named(merges[i], last - 1, before.into(merges[i]))
  }

  @stretch_is_work(before, live, merges, 0, merges.size - 1, live)
  if before.retires(last) { @stretch_is_work(before, live, merges, 0, 0, alias) }
}

pub proof fn Journal.seam_outlasts(
  self,
  before: Journal,
  live: u64,
  merges: [u32],
  number: u32,
  at: Int,
  first: u64,
  second: u64,
) {
  require before.is_work(live, merges), @size() <= u32.max_value(), @is_without_last(before, merges)
  require before.can_peel(merges[merges.size - 1]),
    before.is_seam(live, merges, number, at, first, second)
  claim @is_seam(live, merges[..merges.size - 1], number, at, first, second)

  @last_undone(before, live, merges)
  @peeled(before, live, merges)
  before.lists(live, merges)
  unfold before.is_seam(live, merges, number, at, first, second)
}

// All of `was` stood, and some of it has been undone.
pub spec fn Journal.is_part_of(self, was: Journal) -> Bool {
  @size() == was.size() and every place in 1..=@size() {
    was.stands(place)
      and @duplicate(place) == was.duplicate(place)
      and @into(place) == was.into(place)
  }
}

pub proof fn Journal.names_no_more(self, was: Journal, count: Int, id: u64) {
  require @is_part_of(was), count >= 0
  claim was.is_named_by(count, id) or (not @is_named_by(count, id) and @live_at(count, id) == id)

  @alone(count, id)
}

// The merge retires a record that it didn't before.
pub spec fn Journal.retires_anew(self, before: Journal, number: Int) -> Bool {
  @retires(number) and not (before.retires(number) and before.retired(number) == @retired(number))
}

// A work's answers don't change after its latest merge.
proof fn Journal.at_rest(self, before: Journal, live: u64, from: Int, to: Int, id: u64) {
  require @undoes(before, live), 0 <= from <= to <= @size(), before.live(id) == live
  require every number in from + 1..=to { not @stands(number) or before.work(number) != live }
  decreases to
  claim @live_at(to, id) == @live_at(from, id)

  if from == to { return }
  @at_rest(before, live, from, to - 1, id)
  @step(to, id)
  @stays_within(before, live, to - 1, id)
}

proof fn Journal.last_is_latest(self, live: u64, merges: [u32], limit: Int) {
  require merges.size > 0, @is_work(live, merges), 0 <= limit <= @size() <= u32.max_value()
  require every number in limit + 1..=@size() { not @belongs(number, live) }
  decreases limit
  claim every number in merges { number <= merges[merges.size - 1] }

  last = merges[merges.size - 1]
  if not @belongs(limit, live) {
    @last_is_latest(live, merges, limit - 1)
    return
  }

  @at_rest(self, live, limit, @size(), @into(limit))
  @at_rest(self, live, limit, @size(), @into(last))
}
