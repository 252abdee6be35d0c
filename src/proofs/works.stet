// The invariant that ties the links, the shortcuts, the stamps and the history together.
part of works

pub spec fn Works.is_sound(self) -> Bool {
  @knows_all_named()
    and (every id: u64 { @knows(id) or not @chains.has(id) })
    and every id: u64 { not @knows(id) or (@is_placed(id) and @is_linked(id)) }
}

spec fn Works.knows_all_named(self) -> Bool {
  every number in 1..=@journal().size() {
    @knows(@journal().duplicate(number)) and @knows(@journal().into(number))
  }
}

// An identifier has its live record's shortcut, or in a large work it may have an expired stamp.
spec fn Works.is_placed(self, id: u64) -> Bool {
  opaque

  @knows(id) and @is_filed(@live(id)) and @has_or_had(id, @shortcut_of(@live(id)))
}

spec fn Works.has_or_had(self, id: u64, shortcut: Shortcut) -> Bool {
  @shortcut_of(id) == shortcut
    or (not shortcut.is_direct() and @stamps.is_expired(@shortcut_of(id)))
}

// A live record's shortcut leads to itself, and its work's merges are where they should be.
spec fn Works.is_filed(self, live: u64) -> Bool {
  shortcut = @shortcut_of(live)
  @knows(live)
    and if shortcut.is_direct() {
      shortcut == Shortcut(live)
        and @journal().is_work(live, @chain_of(live))
        and @history.is_chain(@link_of(live), @chain_of(live))
    } else {
      @stamps.filed(shortcut) is some(work) and work.live == live and work.is_whole_in(@journal())
    }
}

// An alias's link is the merge that retired it.
spec fn Works.is_linked(self, id: u64) -> Bool {
  opaque

  @live(id) == id or (@journal().retires(@link_of(id)) and @journal().retired(@link_of(id)) == id)
}

spec fn Works.shortcut_of(self, id: u64) -> Shortcut {
  @slots.contents().shortcuts.get(id) else Shortcut(id)
}

spec fn Works.link_of(self, id: u64) -> Number { @slots.contents().link(id) }
spec fn Works.chain_of(self, live: u64) -> [Number] { @chains.get(live) else [] }

spec fn Works.merges_of(self, live: u64) -> [Number] {
  if @stamps.filed(@shortcut_of(live)) is some(work) { work.merges } else { @chain_of(live) }
}

spec fn Works.depth(self, id: u64) -> Int { @journal().depth(@journal().size(), id) }
spec fn Works.is_alias(self, id: u64, live: u64) -> Bool { id != live and @live(id) == live }

spec fn Works.is_at(self, place: Place) -> Bool {
  @knows(place.id) and @slots.is_at(place.id, place.at)
}

pub spec fn Works.is_record(self, record: Record) -> Bool {
  @knows(record.id) and @slots.is_at(record.id, record.at) and @live(record.id) == record.id
}

// The two have the same identifiers in the same slots.
pub spec fn Works.has_slots_of(self, other: Works) -> Bool {
  @slots.has_places_of(other.slots)
    and @limits == other.limits
    and every id: u64 { @knows(id) == other.knows(id) }
}

pub spec fn Works.differs_only_in_shortcuts(self, other: Works) -> Bool {
  @has_slots_of(other)
    and identical(@slots.contents().links, other.slots.contents().links)
    and identical(@history, other.history)
    and identical(@stamps, other.stamps)
    and identical(@chains, other.chains)
}

// What being sound says about one identifier.
proof fn Works.look_at(self, id: u64) {
  require @is_placed(id)

  spec live = @live(id)
  spec shortcut = @shortcut_of(id)

  claim @knows(id) and @live(live) == live and @is_filed(live)
  claim shortcut == @shortcut_of(live)
    or (not @shortcut_of(live).is_direct() and @stamps.is_expired(shortcut))
}

// No merge has anything to do with an identifier that was never added.
pub proof fn Works.unknown_is_alone(self, id: u64) {
  require @is_sound(), not @knows(id)
  claim @live(id) == id and @journal().is_work(id, [])

  size = @journal().size()
  @journal().alone(size, id)
  prove not @journal().is_named_by(size, id)
}

pub proof fn Works.knows_live(self, id: u64) {
  require @is_sound()
  claim @knows(@live(id)) == @knows(id) and @live(@live(id)) == @live(id)

  if @knows(id) { @look_at(id) } else { @unknown_is_alone(id) }
}

pub proof fn Works.has_size_of(self, other: Works) {
  require every id: u64 { @knows(id) == other.knows(id) }
  claim @size() == other.size()

  @slots.has_size_of(other.slots)
}

proof fn Works.knows_retired(self, number: Number) {
  require @knows_all_named(), @journal().stands(number)
  claim @knows(@journal().retired(number))

  @journal().alone(number - 1, @journal().duplicate(number))
}

// Nothing that this identifier relies on has changed.
spec fn Works.spares(self, before: Works, id: u64) -> Bool {
  live = before.live(id)
  (@journal() == before.journal() or @journal().keeps_work(before.journal(), live))
    and @knows(id)
    and @knows(live)
    and @shortcut_of(id) == before.shortcut_of(id)
    and @shortcut_of(live) == before.shortcut_of(live)
    and @link_of(live) == before.link_of(live)
    and @chain_of(live) == before.chain_of(live)
    and (@shortcut_of(id).is_direct() or @stamps.agrees_on(before.stamps, @shortcut_of(id)))
    and (@shortcut_of(live).is_direct() or @stamps.agrees_on(before.stamps, @shortcut_of(live)))
    and every number: Number {
      not before.journal().belongs(number, live)
        or @history.previous(number) == before.history.previous(number)
    }
}

proof fn Works.stays_placed(self, before: Works, id: u64) {
  require before.is_placed(id), @spares(before, id)
  claim @is_placed(id) and @live(id) == before.live(id)

  live = before.live(id)
  before.look_at(id)
  if before.stamps.filed(before.shortcut_of(live)) is some(work) {
    @journal().work_stays(before.journal(), live, work.merges)
    if work.seam is some(seam) {
      @journal().seam_stays(
        before.journal(),
        live,
        work.merges,
        seam.number,
        seam.at,
        seam.first,
        seam.second,
      )
    }
  }
}

// Nothing has changed outside of these two works, which may be the same.
spec fn Works.is_confined_to(self, before: Works, a: u64, b: u64) -> Bool {
  @has_slots_of(before)
    and (every id: u64 { @knows(id) or not @chains.has(id) })
    and (every id: u64 {
      before.live(id) == a
        or before.live(id) == b
        or (@shortcut_of(id) == before.shortcut_of(id)
          and @link_of(id) == before.link_of(id)
          and @chain_of(id) == before.chain_of(id))
    })
    and (every number: Number {
      not before.journal().stands(number)
        or before.journal().work(number) == a
        or before.journal().work(number) == b
        or @history.previous(number) == before.history.previous(number)
    })
    and every stamp: Shortcut {
      stamp == before.shortcut_of(a)
        or stamp == before.shortcut_of(b)
        or @stamps.agrees_on(before.stamps, stamp)
    }
}

proof fn Works.outsider_stays(self, before: Works, a: u64, b: u64, id: u64) {
  require before.is_sound(),
    @is_confined_to(before, a, b),
    before.knows(a),
    before.knows(b),
    before.knows(id)
  require before.live(a) == a, before.live(b) == b, before.live(id) != a, before.live(id) != b
  require @journal().keeps_work(before.journal(), before.live(id))
  claim @is_placed(id)
    and @live(id) == before.live(id)
    and @shortcut_of(id) != before.shortcut_of(a)

  before.look_at(id)
  @stays_placed(before, id)
}

// An alias whose stamp has expired leads on to an identifier of the same work.
proof fn Works.leads_on(self, id: u64) {
  require @is_sound(), @knows(id), @stamps.is_expired(@shortcut_of(id))
  claim @live(@journal().into(@link_of(id))) == @live(id) and @live(id) != id
  claim @journal().retires(@link_of(id)) and @journal().retired(@link_of(id)) == id
  claim @depth(@journal().into(@link_of(id))) < @depth(id)

  @journal().joins(@link_of(id), @journal().size())
  @journal().link_leads_nearer(@link_of(id), @journal().size())
}

// An alias may always be given its live record's shortcut.
proof fn Works.shortened(self, before: Works, id: u64) {
  require before.is_sound(), before.knows(id), @differs_only_in_shortcuts(before)
  require every other: u64 {
    @shortcut_of(other) == before.shortcut_of(if other == id { before.live(id) } else { other })
  }

  claim @is_sound()
}

// It doesn't matter which merges are marked, or where the identifiers are.
proof fn Works.stays_sound(self, before: Works) {
  require before.is_sound(), identical(@slots.contents(), before.slots.contents())
  require @journal() == before.journal(), @history.has_chains_of(before.history)
  require identical(@stamps, before.stamps), identical(@chains, before.chains)
  claim @is_sound()
}

// The table has one more identifier, which is alone in its work.
spec fn Works.has_added(self, before: Works, added: u64) -> Bool {
  shortcut = @shortcut_of(added)
  identical(@history, before.history)
    and identical(@slots.contents(), before.slots.contents().with_shortcut(added, shortcut))
    and identical(@chains, before.chains)
    and if shortcut.is_direct() {
      shortcut == Shortcut(added) and identical(@stamps, before.stamps)
    } else {
      not before.stamps.is_issued(shortcut)
        and @stamps.differs_only_in(before.stamps, shortcut)
        and @stamps.filed(shortcut) is some(work)
        and work.live == added
        and work.merges.is_empty()
        and work.seam is none
    }
}

proof fn Works.added(self, before: Works, added: u64) {
  require before.is_sound(), not before.knows(added), @has_added(before, added)
  claim @is_sound()

  before.unknown_is_alone(added)
  before.slots.unknown_has_no_link(added)
  prove @is_placed(added) by { unfold @is_placed(added) }
  prove @is_linked(added) by { unfold @is_linked(added) }
  prove every id: u64 { not before.knows(id) or (@is_placed(id) and @is_linked(id)) } by {
    before.look_at(id)
  }
}
