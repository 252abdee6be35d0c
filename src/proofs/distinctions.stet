// What ties the filed declarations to the journal.
part of distinctions

// Each declaration is filed where it should be, and its two identifiers are in different works.
// No conflict that's remembered is stale.
pub spec fn Distinctions.hold_in(self, journal: Journal) -> Bool {
  opaque

  (every record: u64 {
    every side: Side {
      @is_filed(record, side) == (@declared.has(side) and journal.live(side.own) == record)
    }
  })
    and every side: Side {
      not @declared.has(side)
        or (@has(side.other, side.own) and journal.live(side.own) != journal.live(side.other))
    }
    and every a: u64 {
      every b: u64 {
        if @conflicts.get(a, b) is some(known) {
          @is_lowest_between(known.forward, a, b, journal)
            and @is_lowest_between(known.backward, b, a, journal)
        } else {
          true
        }
      }
    }
}

spec fn Distinctions.differs_only_in_conflicts(self, other: Distinctions) -> Bool {
  identical(self, Distinctions { ..other, conflicts: @conflicts })
}

pub spec fn Distinctions.are_known_to(self, works: Works) -> Bool {
  every side: Side { not @declared.has(side) or works.knows(side.other) }
}

spec fn Distinctions.is_filed(self, record: u64, side: Side) -> Bool {
  @by_record.get(record) is some(sides) and sides.has(side)
}

pub proof fn Distinctions.keeps_apart(self, journal: Journal, a: u64, b: u64) {
  require @hold_in(journal), @has(a, b)
  claim journal.live(a) != journal.live(b) and @has(b, a)
}

pub spec fn Distinctions.has_joined(
  self,
  before: Distinctions,
  retired: u64,
  survivor: u64,
) -> Bool {
  @has_pairs_of(before)
    and (every a: u64 {
      every b: u64 {
        @conflicts.get(a, b)
          == if retired != survivor
              and before.by_record.has(retired)
              and (a == retired or a == survivor or b == retired or b == survivor) {
                none
              } else {
                before.conflicts.get(a, b)
              }
      }
    })
    and every record: u64 {
      every side: Side {
        @is_filed(record, side)
          == if record == survivor {
            before.is_filed(record, side) or before.is_filed(retired, side)
          } else {
            record != retired and before.is_filed(record, side)
          }
      }
    }
}

pub proof fn Distinctions.merged(
  self,
  before: Distinctions,
  journal: Journal,
  duplicate: u64,
  into: u64,
) {
  spec retired = journal.live(duplicate)
  spec survivor = journal.live(into)

  require before.hold_in(journal),
    @has_joined(before, retired, survivor),
    @is_lowest_between(none, retired, survivor, journal)

  claim @hold_in(journal.with_merge(duplicate, into))

  journal.appended(duplicate, into)
  unfold before.hold_in(journal)
}

spec fn Distinctions.has_refiled(
  self,
  before: Distinctions,
  record: u64,
  journal: Journal,
  rest: SpecSet<Side>,
) -> Bool {
  every under: u64 {
    every side: Side {
      @is_filed(under, side)
        == ((under != record and before.is_filed(under, side))
          or (under == journal.live(side.own)
            and before.is_filed(record, side)
            and not rest.has(side)))
    }
  }
}
