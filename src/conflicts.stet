// Remembers what keeps two works apart, so that refusing to join them again needs no search. Each
// entry stands for at least one declaration, so there are never more than those.
import ./pair { Pair }

// What keeps two works apart. A refusal names their lowest declaration, and that depends on whose
// identifier is put first, so this has one for a merge in each direction.
pub data Conflict { forward: Pair, backward: Pair }

pub fn Conflict.of(a: u64, b: u64) -> Conflict { Conflict { forward: (a, b), backward: (b, a) } }
pub fn Conflict.reversed(self) -> Conflict { Conflict { forward: @backward, backward: @forward } }

pub inline fn Conflict.lowest(self, other: Conflict) -> Conflict {
  Conflict { forward: lower(@forward, other.forward), backward: lower(@backward, other.backward) }
}

inline fn lower(a: Pair, b: Pair) -> Pair {
  if a <= b { a } else { b }
}

// A conflict is filed under both live records, so that either can forget it.
pub type Conflicts { by_record: Map<u64, Map<u64, Conflict>> }
  claim every a: u64 {
    every b: u64 { (@get(a, b) is none) == (@get(b, a) is none) }
  }

pub fn Conflicts.new() -> Conflicts {
  claim every a: u64 {
    every b: u64 { result.get(a, b) is none }
  }

  Conflicts { by_record: Map() }
}

// Most tables have no conflicts, so this and `forget` test for that before they hash anything.
pub inline fn Conflicts.get(self, a: u64, b: u64) -> Conflict? {
  if @by_record.is_empty() { return none }
  of_a = try @by_record.get(a)
  try of_a.get(b)
}

pub fn Conflicts.remember(edit self, a: u64, b: u64, conflict: Conflict) {
  proved require a != b
  claim @get(a, b) == conflict and @get(b, a) == conflict.reversed()
  claim every x: u64 {
    every y: u64 {
      (x, y) == (a, b) or (x, y) == (b, a) or @get(x, y) == (old self).get(x, y)
    }
  }

  @by_record.get_or_insert(a, Map()).put(b, conflict)
  @by_record.get_or_insert(b, Map()).put(a, conflict.reversed())
}

// Takes account of a new declaration between two works, if their conflict is remembered.
pub inline fn Conflicts.revise(edit self, a: u64, b: u64, declared: Conflict) {
  proved require a != b

  if @get(a, b) is some(known) { @remember(a, b, known.lowest(declared)) }
}

// Call this whenever a work gains or loses an identifier that has a declaration.
pub inline fn Conflicts.forget(edit self, record: u64) {
  claim every a: u64 {
    every b: u64 {
      @get(a, b) == if a == record or b == record { none } else { (old self).get(a, b) }
    }
  }

  if @by_record.is_empty() { return }
  others = @by_record.swap_remove(record) else return
  for other, _ in others {
    invariant every a: u64 {
      every b: u64 {
        @get(a, b)
          == if a == record or (b == record and not _rest.has(a)) {
            none
          } else {
            (old self).get(a, b)
          }
      }
    }

    if edit @by_record.get(other) is some(conflicts) { conflicts.swap_remove(record) }
  }
}

pub inline fn Conflicts.forget_all(edit self, records: [u64]) {
  claim every a: u64 {
    every b: u64 {
      @get(a, b) == if records.has(a) or records.has(b) { none } else { (old self).get(a, b) }
    }
  }

  for record in records { @forget(record) }
}
