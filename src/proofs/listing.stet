// What it takes for a list to be a work's merges, and when it goes on being so.
part of journal

// Whether a merge found this identifier in one of the two works that it joined.
pub spec fn Journal.touches(self, number: Int, id: u64) -> Bool {
  @live_at(number, id) == @live_at(number, @into(number))
}

// No merge is listed twice, or before one that made either of its records.
pub spec fn Journal.is_ordered(self, merges: [u32]) -> Bool {
  every j in 0..merges.size {
    every i in 0..j {
      merges[i] != merges[j]
        and (merges[i] < merges[j] or not @touches(merges[i], @into(merges[j])))
    }
  }
}

pub spec fn Journal.belongs(self, number: Int, live: u64) -> Bool {
  @stands(number) and @work(number) == live
}

pub spec fn Journal.is_work(self, live: u64, merges: [u32]) -> Bool {
  opaque

  @live(live) == live
    and (every number in merges { @belongs(number, live) })
    and (every number: u32 { not @belongs(number, live) or merges.has(number) })
    and @is_ordered(merges)
}

// What a work's list says, to a proof that doesn't care about its order.
pub proof fn Journal.lists(self, live: u64, merges: [u32]) {
  require @is_work(live, merges)
  claim @live(live) == live
  claim every number in merges { @belongs(number, live) }
  claim every number: u32 { not @belongs(number, live) or merges.has(number) }
}

pub proof fn Journal.lists_once(self, live: u64, merges: [u32]) {
  require @is_work(live, merges)
  claim every j in 0..merges.size {
    every i in 0..j { merges[i] != merges[j] }
  }
}

pub proof fn Journal.list_fits(self, live: u64, merges: [u32]) {
  require @is_work(live, merges)
  claim merges.size <= @size()

  pigeonhole_in_range(merges, number => Int(number), 1, @size() + 1)
}

// A work's aliases are the records that its merges retired.
pub proof fn Journal.aliases_are_retired(self, live: u64, merges: [u32]) {
  require @is_work(live, merges), @size() <= u32.max_value()
  claim every number in merges {
    not @retires(number) or (@live(@retired(number)) == live and @retired(number) != live)
  } by {
    @joins(number, @size())
    @stays_retired(number, @size())
  }

  claim every id: u64 {
    id == live
      or @live(id) != live
      or any number in merges { @retires(number) and @retired(number) == id }
  } by {
    @joins(@retirement(@size(), id), @size())
  }
}

pub proof fn Journal.empty_if_unnamed(self, live: u64, merges: [u32]) {
  require @is_work(live, merges), @size() <= u32.max_value()
  claim merges.is_empty() == not @is_named_by(@size(), live)

  if @is_named_by(@size(), live) {
    @joins(@naming(@size(), live), @size())
  } else if merges.size > 0 {
    @alone(@size(), @into(merges[0]))
  }
}

// If this merge stands, the earlier ones before `at` made `first`, and the rest made `second`.
pub spec fn Journal.is_seam(
  self,
  live: u64,
  merges: [u32],
  number: Int,
  at: Int,
  first: u64,
  second: u64,
) -> Bool {
  opaque

  number <= @size()
    and (not @stands(number)
      or (@work(number) == live
        and first != second
        and ((first == @retired(number) and second == @survivor(number))
          or (second == @retired(number) and first == @survivor(number)))
        and every i, earlier in merges {
          earlier >= number
            or @live_at(number - 1, @into(earlier)) == if i < at { first } else { second }
        }))
}

// The two journals differ in nothing that concerns this work.
pub spec fn Journal.keeps_work(self, before: Journal, live: u64) -> Bool {
  opaque

  @size() >= before.size()
    and (every id: u64 { (@live(id) == live) == (before.live(id) == live) })
    and (every number: Int { @belongs(number, live) == before.belongs(number, live) })
    and (every number in 1..=before.size() {
      @duplicate(number) == before.duplicate(number)
        and @into(number) == before.into(number)
        and (before.stands(number) or not @stands(number))
    })
    and every number in 0..=before.size() {
      every id: u64 {
        before.live(id) != live or @live_at(number, id) == before.live_at(number, id)
      }
    }
}

pub proof fn Journal.work_stays(self, before: Journal, live: u64, merges: [u32]) {
  require @keeps_work(before, live), before.is_work(live, merges)
  claim @is_work(live, merges)
}

pub proof fn Journal.seam_stays(
  self,
  before: Journal,
  live: u64,
  merges: [u32],
  number: Int,
  at: Int,
  first: u64,
  second: u64,
) {
  require @keeps_work(before, live), before.is_work(live, merges)
  require before.is_seam(live, merges, number, at, first, second)
  claim @is_seam(live, merges, number, at, first, second)

  if before.stands(number) { before.joins(number, before.size()) }
}

// A merge's work lists the merges of the two that it joined, in either order, and then itself.
pub proof fn Journal.lists_join(
  self,
  duplicate: u64,
  into: u64,
  a: u64,
  of_a: [u32],
  b: u64,
  of_b: [u32],
  number: u32,
) {
  require number == @size() + 1, @is_work(a, of_a)
  require if a == b { of_b.is_empty() } else { @is_work(b, of_b) }
  require (a == @live(duplicate) and b == @live(into))
    or (b == @live(duplicate) and a == @live(into))

  spec next = @with_merge(duplicate, into)
  spec all = of_a + of_b + [number]

  claim next.is_work(@live(into), all)
  claim a == b or next.is_seam(@live(into), all, number, of_a.size, a, b)

  @appended(duplicate, into)

  prove every j in 0..all.size - 1 {
    every i in 0..j {
      all[i] != all[j] and (all[i] < all[j] or not @touches(all[i], @into(all[j])))
    }
  } by {
    @stay_joined(all[i], @size(), @into(all[i]), @into(all[j]))
  }
}

// A seam lasts while its work only gains merges at the end of its list.
pub proof fn Journal.seam_lasts(
  self,
  duplicate: u64,
  into: u64,
  live: u64,
  merges: [u32],
  added: u32,
  number: Int,
  at: Int,
  first: u64,
  second: u64,
) {
  require added == @size() + 1, live == @live(duplicate) or live == @live(into)
  require @is_work(live, merges), @is_seam(live, merges, number, at, first, second)

  spec next = @with_merge(duplicate, into)

  claim next.is_seam(@live(into), merges + [added], number, at, first, second)

  @appended(duplicate, into)
}

// This is `before` with some of one work's merges undone.
pub spec fn Journal.undoes(self, before: Journal, live: u64) -> Bool {
  @size() == before.size() and every number in 1..=@size() {
    @duplicate(number) == before.duplicate(number)
      and @into(number) == before.into(number)
      and (@stands(number) == before.stands(number) or before.belongs(number, live))
  }
}

// Fewer merges can't join more identifiers.
pub proof fn Journal.joins_no_more(self, before: Journal, live: u64, number: Int, id: u64) {
  require @undoes(before, live), 0 <= number <= @size()
  decreases number
  claim before.live_at(number, @live_at(number, id)) == before.live_at(number, id)

  if number == 0 { return }

  @joins_no_more(before, live, number - 1, id)
  @joins_no_more(before, live, number - 1, @duplicate(number))
  @joins_no_more(before, live, number - 1, @into(number))
}

pub proof fn Journal.stays_within(self, before: Journal, live: u64, number: Int, id: u64) {
  require @undoes(before, live), 0 <= number <= @size()
  claim before.live(@live_at(number, id)) == before.live(id)

  @joins_no_more(before, live, number, id)
  before.stay_joined(number, @size(), id, @live_at(number, id))
}

pub proof fn Journal.spares_others(self, before: Journal, live: u64, number: Int, id: u64) {
  require @undoes(before, live), 0 <= number <= @size(), before.live(id) != live
  decreases number
  claim @live_at(number, id) == before.live_at(number, id)
  claim @is_named_by(number, id) == before.is_named_by(number, id)

  if number == 0 { return }

  @spares_others(before, live, number - 1, id)
  if before.stands(number) {
    before.joins(number, @size())
    before.leads_on(number - 1, @size(), id)
    if before.work(number) == live {
      @stays_within(before, live, number - 1, @duplicate(number))
    } else {
      @spares_others(before, live, number - 1, @duplicate(number))
      @spares_others(before, live, number - 1, @into(number))
    }
  }
}

pub proof fn Journal.undo_keeps(self, before: Journal, live: u64, other: u64) {
  require @undoes(before, live), before.live(other) != live
  claim @keeps_work(before, other)

  prove every number in 0..=@size() {
    every id: u64 {
      before.live(id) == live or @live_at(number, id) == before.live_at(number, id)
    }
  } by {
    if before.live(id) != live { @spares_others(before, live, number, id) }
  }

  prove every id: u64 { (@live(id) == other) == (before.live(id) == other) } by {
    @stays_within(before, live, @size(), id)
    before.was_live(@size(), @size(), id)
  }
}

pub proof fn Journal.stays_ordered(self, before: Journal, live: u64, merges: [u32]) {
  require @undoes(before, live), before.is_work(live, merges)
  claim @is_ordered(merges)

  prove every j in 0..merges.size {
    every i in 0..j {
      before.touches(merges[i], @into(merges[j])) or not @touches(merges[i], @into(merges[j]))
    }
  } by {
    @joins_no_more(before, live, merges[i], @into(merges[i]))
  }
}

// No two works have been joined, and only those with these live records have been split.
pub spec fn Journal.has_split_only(self, before: Journal, lives: [u64]) -> Bool {
  every id: u64 {
    before.live(@live(id)) == before.live(id)
      and (@live(id) == before.live(id) or lives.has(before.live(id)))
  }
}

pub proof fn Journal.splits_nothing(self, lives: [u64]) {
  claim @has_split_only(self, lives)

  prove every id: u64 { @live(@live(id)) == @live(id) } by { @was_live(@size(), @size(), id) }
}

pub proof fn Journal.splits_one_more(
  self,
  earlier: Journal,
  before: Journal,
  lives: [u64],
  live: u64,
) {
  require @undoes(earlier, live),
    earlier.has_split_only(before, lives),
    lives.has(live),
    before.live(live) == live
  claim @has_split_only(before, lives)

  prove every id: u64 {
    before.live(@live(id)) == before.live(id)
      and (@live(id) == before.live(id) or lives.has(before.live(id)))
  } by {
    @stays_within(earlier, live, @size(), id)
    if earlier.live(id) != live { @spares_others(earlier, live, @size(), id) }
  }
}
