// Why an undo keeps the invariant.
part of works

spec fn is_ascending(ids: [u64]) -> Bool {
  every j in 0..ids.size {
    every i in 0..j { ids[i] <= ids[j] }
  }
}

spec fn Works.are_records(self, ids: [u64]) -> Bool {
  every id in ids { @knows(id) and @live(id) == id }
}

// One work's marked merges have been taken out, and what's left of it has been filed.
spec fn Works.has_split(self, before: Works, live: u64) -> Bool {
  @is_sound() and @has_slots_of(before) and @history.has_taken_out(before.history, live)
}

proof fn Works.one_work_done(self, before: Works, affected: [u64], count: Size) {
  require 1 <= count <= affected.size,
    every i, id in affected { (id == affected[0]) == (i < count) }
  require before.history.is_pending_in(affected), before.are_records(affected)
  require @has_slots_of(before), @history.has_taken_out(before.history, affected[0])
  claim @history.is_pending_in(affected[count..]) and @are_records(affected[count..])

  prove every id in affected[count..] { @knows(id) and @live(id) == id } by {
    @journal().spares_others(before.journal(), affected[0], @journal().size(), id)
  }

  prove every live: u64 {
    @history.pending(live, @journal().size()) <= affected[count..].count_of(live)
  } by {
    @history.fewer_pending(before.history, affected[0], live)
  }
}

// Each merge that retires a record is its link, apart from the listed ones from `from` on.
spec fn Works.has_links_but(self, merges: [Number], from: Int) -> Bool {
  from >= 0 and every number: Number {
    not @journal().retires(number)
      or @link_of(@journal().retired(number)) == number
      or any i in from..merges.size { merges[i] == number }
  }
}

spec fn Works.has_relinked_only(self, before: Works, merges: [Number]) -> Bool {
  every id: u64 {
    @link_of(id) == before.link_of(id) or any number in merges { @journal().retired(number) == id }
  }
}

proof fn Works.links_to(self, number: Number) {
  require @is_sound(), @journal().retires(number)
  claim @link_of(@journal().retired(number)) == number

  id = @journal().retired(number)
  @journal().stays_retired(number, @journal().size())
  if not @knows(id) { @unknown_is_alone(id) }
  @journal().retired_once(number, @link_of(id))
}

// A merge that retires the record that it did before is still that record's link.
proof fn Works.links_last(self, start: Works, live: u64, relinked: [Number]) {
  require start.is_sound(), are_relinked(relinked, @journal(), start.journal(), live)
  require identical(@slots, start.slots)
  claim @has_links_but(relinked, 0)

  prove every number: Number {
    not @journal().retires(number)
      or relinked.has(number)
      or @link_of(@journal().retired(number)) == number
  } by {
    start.links_to(number)
  }
}

proof fn Works.all_linked(self, id: u64) {
  require @has_links_but([], 0)
  claim @is_linked(id)

  if @live(id) != id {
    prove @journal().retires(Number(@journal().retirement(@journal().size(), id)))
  }
}

spec fn lives_of(remnants: [Work]) -> SpecSet<u64> {
  opaque

  claim every remnant in remnants { result.has(remnant.live) }
  claim every id: u64 {
    not result.has(id) or any remnant in remnants { remnant.live == id }
  }

  SpecSet.of(remnants.map(remnant => remnant.live))
}

// The works that are waiting are just the remnants from `from` on, and those that were set aside.
spec fn are_waiting(
  remnants: [Work],
  from: Int,
  aside: [Work],
  waiting: SpecSet<u64>,
  journal: Journal,
) -> Bool {
  opaque

  from >= 0
    and are_apart(remnants)
    and are_apart(aside)
    and (every i in from..remnants.size {
      waiting.has(remnants[i].live)
        and remnants[i].is_whole_in(journal)
        and every other in aside { other.live != remnants[i].live }
    })
    and (every remnant in aside { waiting.has(remnant.live) and remnant.is_whole_in(journal) })
    and every id: u64 {
      not waiting.has(id)
        or (any i in from..remnants.size { remnants[i].live == id })
        or any remnant in aside { remnant.live == id }
    }
}

// The work has been replayed and relinked, and its remnants are all waiting to be filed.
proof fn Works.taken_apart(self, start: Works, live: u64, remnants: [Work], relinked: [Number]) {
  spec before = start.shortcut_of(live)

  require start.is_sound(), start.knows(live), start.live(live) == live, @has_slots_of(start)
  require @history.has_settled(start.history, live), identical(@chains, start.chains)
  require are_left_of(remnants, @journal(), start.journal(), live)
  require are_relinked(relinked, @journal(), start.journal(), live)
  require identical(@slots.contents().shortcuts, start.slots.contents().shortcuts)
  require @has_links_but([], 0), @has_relinked_only(start, relinked)
  require @stamps.differs_only_in(start.stamps, before),
    before.is_direct() or @stamps.is_expired(before)

  claim @is_filing(lives_of(remnants), before) and @is_spare(before, lives_of(remnants))
  claim are_waiting(remnants, 0, [], lives_of(remnants), @journal())

  size = @journal().size()
  prove every number in relinked { start.live(@journal().retired(number)) == live } by {
    start.journal().joins(number, size)
    @journal().stays_within(start.journal(), live, number - 1, @journal().duplicate(number))
  }

  prove @is_confined_to(start, live, live)
  prove every id: u64 {
    lives_of(remnants).has(@live(id)) == (start.live(id) == live)
  } by {
    @journal().stays_within(start.journal(), live, size, id)
  }

  prove every id: u64 { @knows(id) or not lives_of(remnants).has(id) } by { start.knows_live(id) }
  prove every id: u64 { @is_linked(id) } by { @all_linked(id) }
  prove every id: u64 {
    not @knows(id)
      or if start.live(id) == live {
        @has_or_had(id, before)
      } else {
        @is_placed(id) and @shortcut_of(id) != before
      }
  } by {
    if start.live(id) == live {} else {
      @journal().undo_keeps(start.journal(), live, start.live(id))
      @outsider_stays(start, live, live, id)
    }
  }
}

// The work has lost its last merge, and the alias that it added, if it did.
proof fn Works.peeled(self, start: Works, live: u64) {
  spec merges = start.merges_of(live)
  spec last = merges.last() else 0
  spec alias = start.journal().duplicate(last)
  spec frees_alias = start.journal().retires(last)
  spec shortcut = start.shortcut_of(live)

  require start.is_sound(), start.knows(live), start.live(live) == live
  require @history.has_settled(start.history, live), @is_confined_to(start, live, live)
  require @journal().is_without_last(start.journal(), merges), start.journal().can_peel(last)
  require are_relinked([], @journal(), start.journal(), live)
  require every id: u64 {
    if frees_alias and id == alias {
      @shortcut_of(id) == Shortcut(id)
        and Shortcut(id).is_direct()
        and @link_of(id) == 0
        and not @chains.has(id)
    } else {
      @shortcut_of(id) == start.shortcut_of(id)
        and (id == live or @link_of(id) == start.link_of(id))
    }
  }

  require @merges_of(live) == merges[..merges.size - 1]
  require if shortcut.is_direct() {
    @link_of(live) == start.history.previous(last)
  } else {
    @stamps.filed(shortcut) is some(work)
      and start.stamps.filed(shortcut) is some(was)
      and work.live == was.live
      and work.seam == was.seam
  }

  claim @is_sound()

  start.look_at(live)
  @journal().peeled(start.journal(), live, merges)
  if start.stamps.filed(shortcut) is some(was) and was.seam is some(seam) {
    @journal()
      .seam_outlasts(start.journal(), live, merges, seam.number, seam.at, seam.first, seam.second)
  }

  prove @is_filed(live)
  prove not frees_alias or @is_filed(alias)
  prove every id: u64 { not @knows(id) or @is_placed(id) } by {
    if start.live(id) == live {
      start.look_at(id)
    } else {
      @journal().undo_keeps(start.journal(), live, start.live(id))
      @outsider_stays(start, live, live, id)
    }
  }

  prove every number: Number {
    not @journal().retires(number) or @link_of(@journal().retired(number)) == number
  } by {
    start.links_to(number)
    @journal().stays_retired(number, @journal().size())
  }

  prove every id: u64 { @is_linked(id) } by { @all_linked(id) }
}
