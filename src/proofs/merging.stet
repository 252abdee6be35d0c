// Why a merge keeps the invariant.
part of works

pub spec fn Works.can_join(
  self,
  duplicate: u64,
  into: u64,
  retired: Record,
  survivor: Record,
) -> Bool {
  @is_sound()
    and @journal().size() < @limits.merges
    and @knows(duplicate)
    and @knows(into)
    and @is_record(retired)
    and @is_record(survivor)
    and retired.id == @live(duplicate)
    and survivor.id == @live(into)
}

pub spec fn Works.has_recorded(self, before: Works, duplicate: u64, into: u64) -> Bool {
  @has_slots_of(before)
    and @journal() == before.journal().with_merge(duplicate, into)
    and @history.has_marks_of(before.history)
}

// A merge only links the record that it retires, and only touches the two works that it joins.
spec fn Works.has_merged(self, before: Works, duplicate: u64, into: u64) -> Bool {
  retired = before.live(duplicate)
  survivor = before.live(into)
  before.is_sound()
    and before.knows(duplicate)
    and before.knows(into)
    and @has_recorded(before, duplicate, into)
    and @is_confined_to(before, retired, survivor)
    and (every id: u64 {
      id == retired or id == survivor or @link_of(id) == before.link_of(id)
    })
    and (retired == survivor or @link_of(retired) == @journal().size())
    and @is_filed(survivor)
}

proof fn Works.merged(self, before: Works, duplicate: u64, into: u64) {
  spec retired = before.live(duplicate)
  spec survivor = before.live(into)

  require @has_merged(before, duplicate, into)
  require every id: u64 {
    not @knows(id)
      or (before.live(id) != retired and before.live(id) != survivor)
      or @has_or_had(id, @shortcut_of(survivor))
  }

  claim @is_sound() and @live(survivor) == survivor

  before.journal().appended(duplicate, into)
  before.knows_live(duplicate)
  prove every id: u64 { not @knows(id) or @is_placed(id) } by {
    if before.live(id) == retired or before.live(id) == survivor {} else {
      @outsider_stays(before, retired, survivor, id)
    }
  }

  prove every id: u64 { not @knows(id) or @is_linked(id) } by { unfold before.is_linked(id) }
}

proof fn Works.chains_join(self, duplicate: u64, into: u64, number: Number) {
  spec retired = @live(duplicate)
  spec survivor = @live(into)
  spec moved = if retired == survivor { [] } else { @chain_of(retired) }
  spec chain = @chain_of(survivor) + moved

  require number == @journal().size() + 1
  require @journal().is_work(retired, @chain_of(retired)),
    @journal().is_work(survivor, @chain_of(survivor))

  claim @journal().with_merge(duplicate, into).is_work(survivor, chain + [number])
  claim chain.size < number and not chain.has(number)

  @journal().lists_join(duplicate, into, survivor, @chain_of(survivor), retired, moved, number)
  @journal().with_merge(duplicate, into).list_fits(survivor, chain + [number])
}

proof fn Works.joined_small(self, before: Works, duplicate: u64, into: u64) {
  spec retired = before.live(duplicate)
  spec survivor = before.live(into)

  require @has_merged(before, duplicate, into), before.shortcut_of(survivor) == Shortcut(survivor)
  require Shortcut(survivor).is_direct()
  require every id: u64 {
    @shortcut_of(id)
      == if before.live(id) == retired and retired != survivor {
        Shortcut(survivor)
      } else {
        before.shortcut_of(id)
      }
  }

  claim @is_sound() and @live(survivor) == survivor

  @merged(before, duplicate, into)
}

// A work's identifiers have another stamp or an expired one, and no others have changed.
spec fn Works.has_moved(self, before: Works, live: u64, stamp: Shortcut) -> Bool {
  @shortcut_of(live) == stamp and every id: u64 {
    if before.live(id) == live {
      not @knows(id) or @has_or_had(id, stamp)
    } else {
      @shortcut_of(id) == before.shortcut_of(id)
    }
  }
}

proof fn works_join(
  work: Work,
  kept: Work,
  moved: u64,
  merges: [Number],
  before: Journal,
  duplicate: u64,
  into: u64,
  number: Number,
) {
  require kept.is_whole_in(before), number == before.size() + 1
  require if kept.live == moved { merges.is_empty() } else { before.is_work(moved, merges) }
  require (kept.live == before.live(duplicate) and moved == before.live(into))
    or (moved == before.live(duplicate) and kept.live == before.live(into))
  require work.live == before.live(into), work.merges == kept.merges + merges + [number]
  require if merges.is_empty() {
    work.seam == kept.seam
  } else {
    work.seam == Seam { number, at: kept.merges.size, first: kept.live, second: moved }
  }

  claim work.is_whole_in(before.with_merge(duplicate, into))

  before.lists_join(duplicate, into, kept.live, kept.merges, moved, merges, number)
  if merges.is_empty() and kept.seam is some(seam) {
    before.seam_lasts(
      duplicate, into, kept.live, kept.merges, number, seam.number, seam.at, seam.first,
      seam.second,
    )
  }
}

proof fn Works.joined_large(self, before: Works, duplicate: u64, into: u64, kept: u64, moved: u64) {
  spec stamp = before.shortcut_of(kept)

  require @has_merged(before, duplicate, into), not stamp.is_direct()
  require (kept == before.live(duplicate) and moved == before.live(into))
    or (moved == before.live(duplicate) and kept == before.live(into))
  require kept == moved or @has_moved(before, moved, stamp)
  require every id: u64 {
    before.live(id) != kept or @shortcut_of(id) == before.shortcut_of(id)
  }

  claim @is_sound()

  before.knows_live(duplicate)

  @merged(before, duplicate, into)
}
