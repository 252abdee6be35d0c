// The large works, each filed under the stamp that its slots have as their shortcut.
import ./history { Work }
import ./slots { Shortcut }

type Stamp = expired | current(Work)

// A stamp is unused, expired or current. It's used again only once no slot has it.
pub type Stamps {
  stamps: List<Stamp>,
  longest: List<Size>,  // How long each one's list of merges may have been since it was trimmed.
  unused: List<Shortcut>,
}
  claim @longest.size == @stamps.size <= slots.max_stamps
  claim every shortcut in @unused {
    is_among(@stamps, shortcut) and @stamps[shortcut.stamp()] is :expired
  }
  claim every j in 0..@unused.size {
    every i in 0..j { @unused[i] != @unused[j] }
  }

// A stamp's first list may have been cut from one of any length.
const any_length = Size.max_items()

spec fn is_among(stamps: [Stamp], shortcut: Shortcut) -> Bool {
  not shortcut.is_direct() and 0 <= shortcut.stamp() < stamps.size
}

pub spec fn Stamps.is_issued(self, shortcut: Shortcut) -> Bool {
  opaque

  claim if result { is_among(@stamps, shortcut) }

  is_among(@stamps, shortcut) and not @unused.has(shortcut)
}

pub spec fn Stamps.filed(self, shortcut: Shortcut) -> Work? {
  opaque

  claim if result is not none {
    @is_issued(shortcut) and @stamps[shortcut.stamp()] is :current(_)
  }

  if is_among(@stamps, shortcut) and @stamps[shortcut.stamp()] is :current(work) {
    work
  } else {
    none
  }
}

pub spec fn Stamps.is_expired(self, shortcut: Shortcut) -> Bool {
  @is_issued(shortcut) and @filed(shortcut) is none
}

pub spec fn Stamps.agrees_on(self, other: Stamps, shortcut: Shortcut) -> Bool {
  @is_issued(shortcut) == other.is_issued(shortcut)
    and identical(@filed(shortcut), other.filed(shortcut))
}

pub spec fn Stamps.differs_only_in(self, other: Stamps, changed: Shortcut) -> Bool {
  every shortcut: Shortcut { shortcut == changed or @agrees_on(other, shortcut) }
}

pub fn Stamps.new() -> Stamps { Stamps { stamps: [], longest: [], unused: [] } }

// How many have ever been in use at once.
pub fn Stamps.size(self) -> Size { @stamps.size }

// Returns a stamp that no slot has, with nothing filed under it yet.
pub fn Stamps.issue(edit self) -> Shortcut {
  claim not (old self).is_issued(result)
    and @is_expired(result)
    and @differs_only_in(old self, result)
  claim result.stamp() < slots.max_stamps

  if @unused.pop() is some(shortcut) { return shortcut }
  @stamps.push(:expired)
  @longest.push(any_length)
  slots.stamped(@stamps.size - 1)
}

// Call this once no slot has the shortcut.
pub fn Stamps.release(edit self, shortcut: Shortcut) {
  proved require shortcut.is_direct() or @is_expired(shortcut)
  claim @differs_only_in(old self, shortcut) and not @is_issued(shortcut)

  if shortcut.is_direct() { return }
  @longest[shortcut.stamp()] = any_length
  @unused.push(shortcut)
}

// A list keeps its room when an undo shortens it, so it's trimmed once most of that is spare.
pub inline fn Stamps.file(edit self, stamp: Shortcut, take work: Work) {
  proved require @is_expired(stamp)
  claim identical(@filed(stamp), some(old work)) and @differs_only_in(old self, stamp)

  edit longest = @longest[stamp.stamp()]
  is_oversized = work.merges.size < longest / 4
  if is_oversized { work.merges.shrink_to_fit() }
  if is_oversized or work.merges.size > longest { longest = work.merges.size }
  @stamps[stamp.stamp()] = :current(work)
}

// Takes the work that a live record's stamp stands for, and the stamp expires.
pub inline fn Stamps.take_work(edit self, stamp: Shortcut) -> Work {
  proved require @filed(stamp) is not none
  claim identical((old self).filed(stamp), some(result))
  claim @is_expired(stamp) and @differs_only_in(old self, stamp)

  match take replace(edit @stamps[stamp.stamp()], :expired) {
    :current(work) => work
    :expired => panic("a live record's stamp is current")
  }
}

// Returns the work that a live record's stamp stands for.
pub inline fn Stamps.work(self, stamp: Shortcut) -> read Work {
  claim stamp.is_direct() or identical(@filed(stamp), some(result))

  if @stamps[stamp.stamp()] is :current(work) { return work }
  panic("a live record's stamp is current")
}

// Returns the live record that a shortcut leads to, or none if it has expired.
pub inline fn Stamps.target(self, shortcut: Shortcut) -> u64? {
  claim result == if shortcut.is_direct() { some(u64(shortcut)) } else { @filed(shortcut)?.live }

  if shortcut.is_direct() { return u64(shortcut) }
  if @stamps[shortcut.stamp()] is :current(work) { work.live } else { none }
}
