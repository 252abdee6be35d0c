// What holds while some works have been taken from where they were filed.
part of works

spec fn Works.has_redirected(self, before: Works, live: u64, to: Shortcut) -> Bool {
  every id: u64 {
    @shortcut_of(id) == if before.is_alias(id, live) { to } else { before.shortcut_of(id) }
  }
}

// The same, so far only for the records that the merges at these places retired.
spec fn Works.is_redirecting(
  self,
  before: Works,
  live: u64,
  to: Shortcut,
  merges: [Number],
  from: Int,
  end: Int,
) -> Bool {
  0 <= from
    and end <= merges.size
    and (every id: u64 {
      before.is_alias(id, live) or @shortcut_of(id) == before.shortcut_of(id)
    })
    and every i in from..end {
      not before.journal().retires(merges[i])
        or @shortcut_of(before.journal().retired(merges[i])) == to
    }
}

spec fn Works.has_answers_of(self, other: Works) -> Bool {
  @has_slots_of(other) and @journal() == other.journal() and @history.has_marks_of(other.history)
}

// It's sound, but for the works that are waiting. Their slots still have the shortcut `before`.
spec fn Works.is_filing(self, waiting: SpecSet<u64>, before: Shortcut) -> Bool {
  @knows_all_named()
    and (before.is_direct() or @stamps.is_issued(before))
    and (every id: u64 { @knows(id) or not (@chains.has(id) or waiting.has(id)) })
    and every id: u64 {
      not @knows(id)
        or (@is_linked(id)
          and if waiting.has(@live(id)) { @has_or_had(id, before) } else { @is_placed(id) })
    }
}

spec fn Works.awaits(self, work: Work, waiting: SpecSet<u64>) -> Bool {
  waiting.has(work.live) and work.is_whole_in(@journal())
}

// If it's a stamp, only the slots of the works that are waiting have it.
spec fn Works.is_spare(self, before: Shortcut, waiting: SpecSet<u64>) -> Bool {
  before.is_direct()
    or (@stamps.is_expired(before) and every id: u64 {
      not @knows(id) or waiting.has(@live(id)) or @shortcut_of(id) != before
    })
}

// One work has been filed, and nothing else has changed.
spec fn Works.has_filed(
  self,
  start: Works,
  live: u64,
  before: Shortcut,
  waiting: SpecSet<u64>,
) -> Bool {
  shortcut = @shortcut_of(live)
  @has_answers_of(start)
    and @is_filed(live)
    and (every id: u64 {
      id == live
        or (@link_of(id) == start.link_of(id) and identical(@chains.get(id), start.chains.get(id)))
    })
    and (every id: u64 {
      if start.live(id) == live {
        not @knows(id) or @has_or_had(id, shortcut)
      } else {
        @shortcut_of(id) == start.shortcut_of(id)
      }
    })
    and (every number: Number {
      @journal().belongs(number, live)
        or @history.previous(number) == start.history.previous(number)
    })
    and @stamps.differs_only_in(start.stamps, shortcut)
    and (not start.stamps.is_issued(shortcut)
      or (shortcut == before and start.is_spare(before, waiting)))
}

proof fn Works.filed(self, start: Works, live: u64, before: Shortcut, waiting: SpecSet<u64>) {
  require start.is_filing(waiting, before), waiting.has(live), start.live(live) == live
  require @has_filed(start, live, before, waiting)
  claim @is_filing(waiting.without(live), before)

  prove every id: u64 { not @knows(id) or waiting.has(@live(id)) or @is_placed(id) } by {
    start.look_at(id)
    @stays_placed(start, id)
  }
}

proof fn Works.released(self, start: Works, before: Shortcut, waiting: SpecSet<u64>) {
  require start.is_filing(waiting, before),
    start.is_spare(before, waiting),
    every id: u64 { not waiting.has(id) }
  require identical(self, Works { ..start, stamps: @stamps }),
    @stamps.differs_only_in(start.stamps, before)
  claim @is_sound()
}
