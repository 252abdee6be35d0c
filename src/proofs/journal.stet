// What follows from the plain version's definitions.
part of journal

pub proof fn Journal.step(self, number: Int, id: u64) {
  require number > 0
  claim @live_at(number, id)
    == if @stands(number) and @live_at(number - 1, id) == @retired(number) {
      @survivor(number)
    } else {
      @live_at(number - 1, id)
    }

  claim @is_named_by(number, id) == (@names(number, id) or @is_named_by(number - 1, id))
}

pub proof fn Journal.steps(self, number: Int) {
  require number > 0
  claim every id: u64 {
    @live_at(number, id)
        == (if @stands(number) and @live_at(number - 1, id) == @retired(number) {
          @survivor(number)
        } else {
          @live_at(number - 1, id)
        })
      and @is_named_by(number, id) == (@names(number, id) or @is_named_by(number - 1, id))
  }
}

// A live record has always been live.
pub proof fn Journal.was_live(self, earlier: Int, later: Int, id: u64) {
  require 0 <= earlier <= later
  decreases later
  claim @live_at(earlier, @live_at(later, id)) == @live_at(later, id)

  if later == 0 { return }

  @was_live(min(earlier, later - 1), later - 1, id)
  @was_live(min(earlier, later - 1), later - 1, @into(later))
}

// Identifiers that share a record go on sharing one.
pub proof fn Journal.stay_joined(self, earlier: Int, later: Int, a: u64, b: u64) {
  require 0 <= earlier <= later
  decreases later
  claim if @live_at(earlier, a) == @live_at(earlier, b) { @live_at(later, a) == @live_at(later, b) }

  if earlier < later { @stay_joined(earlier, later - 1, a, b) }
}

pub proof fn Journal.leads_on(self, earlier: Int, later: Int, id: u64) {
  require 0 <= earlier <= later
  claim @live_at(later, @live_at(earlier, id)) == @live_at(later, id)
}

// All that a merge concerns is in one work from then on.
pub proof fn Journal.joins(self, number: Int, later: Int) {
  require @stands(number), number <= later
  claim @live_at(later, @duplicate(number)) == @live_at(later, @into(number))
  claim @live_at(later, @retired(number)) == @live_at(later, @into(number))
  claim @live_at(later, @survivor(number)) == @live_at(later, @into(number))
  claim @live_at(number, @into(number)) == @survivor(number)

  @leads_on(number - 1, later, @duplicate(number))
  @leads_on(number - 1, later, @into(number))
}

pub proof fn Journal.stays_retired(self, number: Int, later: Int) {
  require @retires(number), number <= later
  claim @live_at(later, @retired(number)) != @retired(number)

  @was_live(number, later, @retired(number))
}

pub proof fn Journal.retired_once(self, a: Int, b: Int) {
  require @retires(a), @retires(b)
  claim a == b or @retired(a) != @retired(b)

  if a != b {
    @stays_retired(min(a, b), max(a, b) - 1)
    @was_live(max(a, b) - 1, max(a, b) - 1, @duplicate(max(a, b)))
  }
}

// The merge that retired an identifier.
pub spec fn Journal.retirement(self, number: Int, id: u64) -> Int {
  opaque

  require number >= 0
  decreases number
  claim if @live_at(number, id) != id {
    result <= number and @retires(result) and @retired(result) == id
  }

  if number == 0 { return 0 }
  proof @step(number, id)
  if @live_at(number - 1, id) == id { number } else { @retirement(number - 1, id) }
}

// The last merge that named an identifier.
pub spec fn Journal.naming(self, number: Int, id: u64) -> Int {
  opaque

  require number >= 0
  decreases number
  claim if @is_named_by(number, id) { result <= number and @names(result, id) }

  if number == 0 { return 0 }
  proof @step(number, id)
  if @names(number, id) { number } else { @naming(number - 1, id) }
}

pub proof fn Journal.stays_named(self, number: Int, later: Int, id: u64) {
  require @names(number, id), number <= later
  decreases later
  claim @is_named_by(later, id)

  if number < later { @stays_named(number, later - 1, id) }
}

// An identifier is alone in its work until a merge names it.
pub proof fn Journal.alone(self, number: Int, id: u64) {
  require number >= 0
  decreases number
  claim @is_named_by(number, id) or @live_at(number, id) == id
  claim @is_named_by(number, id) == @is_named_by(number, @live_at(number, id))

  if number == 0 { return }

  @alone(number - 1, id)
  @alone(number - 1, @duplicate(number))
  @alone(number - 1, @into(number))
}

pub proof fn Journal.same_start(self, other: Journal, number: Int, id: u64) {
  require number >= 0
  require every earlier in 1..=number { @merge(earlier) == other.merge(earlier) }
  decreases number
  claim @live_at(number, id) == other.live_at(number, id)
  claim @is_named_by(number, id) == other.is_named_by(number, id)

  if number == 0 { return }

  @same_start(other, number - 1, id)
  @same_start(other, number - 1, @duplicate(number))
  @same_start(other, number - 1, @into(number))
}

// How many links lead from an identifier to its live record. The link of a record that a merge
// retired leads to that merge's `into`.
pub spec fn Journal.depth(self, number: Int, id: u64) -> Int {
  opaque

  decreases max(number, 0)
  claim result >= 0

  if number <= 0 { return 0 }
  is_moved = @retires(number) and @live_at(number - 1, id) == @retired(number)
  @depth(number - 1, id) + if is_moved { 1 + @depth(number - 1, @into(number)) } else { 0 }
}

// Each link leads nearer to the live record, so links never loop.
pub proof fn Journal.link_leads_nearer(self, number: Int, later: Int) {
  require @retires(number), number <= later
  decreases later
  claim @depth(later, @into(number)) < @depth(later, @retired(number))

  if number == later {
    @was_live(number - 1, number - 1, @duplicate(number))
  } else {
    @link_leads_nearer(number, later - 1)
    @joins(number, later - 1)
  }
}

// What recording one more merge does.
pub proof fn Journal.appended(self, duplicate: u64, into: u64) {
  spec next = @with_merge(duplicate, into)
  claim next.size() == @size() + 1
  claim every number in 1..=@size() { next.merge(number) == @merge(number) }
  claim next.merge(next.size()) == Logged { duplicate, into, stands: true }
  claim every number in 0..=@size() {
    every id: u64 {
      next.live_at(number, id) == @live_at(number, id)
        and next.is_named_by(number, id) == @is_named_by(number, id)
    }
  }

  claim every id: u64 {
    next.live(id) == if @live(id) == @live(duplicate) { @live(into) } else { @live(id) }
  }
}

// The group's works all lead where `into` did, and no other work has changed.
pub spec fn Journal.has_gathered(self, before: Journal, duplicates: [u64], into: u64) -> Bool {
  every id: u64 {
    @live(id) == before.live(if before.is_in_group(id, duplicates, into) { into } else { id })
  }
}

// What recording a group's merges does.
pub proof fn Journal.gathers(self, duplicates: [u64], into: u64) {
  decreases duplicates.size
  claim @with_merges(duplicates, into).has_gathered(self, duplicates, into)

  last = duplicates.last() else return
  earlier = duplicates[..duplicates.size - 1]
  @gathers(earlier, into)
  @with_merges(earlier, into).appended(last, into)
}

// Recording one that's already undone changes no work.
pub proof fn Journal.appended_undone(self, duplicate: u64, into: u64) {
  spec next = @with_undone(duplicate, into)
  claim next.size() == @size() + 1
  claim every number in 1..=@size() { next.merge(number) == @merge(number) }
  claim next.merge(next.size()) == Logged { duplicate, into, stands: false }
  claim every number in 0..=@size() {
    every id: u64 {
      next.live_at(number, id) == @live_at(number, id)
        and next.is_named_by(number, id) == @is_named_by(number, id)
    }
  }

  claim every id: u64 { next.live(id) == @live(id) }
  claim every live: u64 { next.keeps_work(self, live) }
}

// A merge that's undone has no effect on any answer.
pub proof fn Journal.leaves_no_trace(self, before: Journal, undone: Int, number: Int, id: u64) {
  require @size() == before.size(), 1 <= undone <= @size(), not @stands(undone)
  require every other in 1..=@size() { other == undone or @merge(other) == before.merge(other) }
  require 0 <= number <= @size()
  decreases number

  spec rest = before.without(undone)
  spec place = if number < undone { number } else { number - 1 }

  claim @live_at(number, id) == rest.live_at(place, id)

  if number == 0 { return }

  @leaves_no_trace(before, undone, number - 1, id)
  if number != undone {
    @leaves_no_trace(before, undone, number - 1, @duplicate(number))
    @leaves_no_trace(before, undone, number - 1, @into(number))
  }
}
