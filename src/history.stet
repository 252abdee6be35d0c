// The merges that have been recorded, and how to undo one.
//
// Cutting a merge's link isn't enough to undo it. A later merge may have named an alias that the
// cut takes away, or may join the two halves again. So an undo rewinds the work to just before that
// merge, and replays the ones that came after it.
//
// Each record has a stack of the merges that it survived, newest first. Only a live record gains
// one, so all the merges below a retired record are older than the one that retired it. That lets a
// rewind stop at the first older merge in each stack, and never visit the rest of the work.
import ./slots { Position, Slots }

// Merges are numbered from 1 in the order that they're recorded, and 0 ends a stack.
pub type Number = u32

type Effect =
  | retired(u64)  // It redirects this record.
  | redundant     // Earlier merges had already joined its two identifiers.
  | undone

// `previous` is the next merge in its survivor's stack.
type Entry { duplicate: u64, into: u64, effect: Effect, previous: Number }

pub type History { entries: List<Entry> }

pub fn History.new() -> History { History { entries: [] } }

fn History.entry(self, number: Number) -> edit Entry { @entries[number - 1] }

pub fn History.is_full(self) -> Bool { @entries.size == u32.max_value() }
pub fn History.has(self, number: Number) -> Bool { 1 <= number <= @entries.size }
pub fn History.is_undone(self, number: Number) -> Bool { @entry(number).effect is :undone }

// Makes a merge of two known identifiers.
pub fn History.record(edit self, edit slots: Slots, duplicate: u64, into: u64) -> Number {
  number = Number(@entries.size + 1)
  @entries.push(apply(edit slots, number, duplicate, into))
  number
}

// Joins the two identifiers' records, and puts the merge on top of the survivor's stack.
fn apply(edit slots: Slots, number: Number, duplicate: u64, into: u64) -> Entry {
  retired = slots.resolve(slots.at(duplicate))
  survivor = slots.resolve(slots.at(into))
  previous = slots.last_merge(survivor)
  slots.set_last_merge(survivor, number)
  if retired == survivor {
    return Entry { duplicate, into, effect: :redundant, previous }
  }

  slots.link(retired, survivor)
  Entry { duplicate, into, effect: :retired(slots.id_at(retired)), previous }
}

// Undoes a merge, and with it each later merge of the same work that's also a mistake.
pub fn History.undo(edit self, edit slots: Slots, oldest: Number, is_mistake: fn(Number) -> Bool) {
  require @has(oldest), not @is_undone(oldest)

  for number in @rewind(edit slots, oldest) {
    edit entry = @entry(number)
    if number == oldest or is_mistake(number) {
      entry.effect = :undone
    } else {
      entry = apply(edit slots, number, entry.duplicate, entry.into)
    }
  }
}

// Takes a merge and the later ones of its work out of the slots, and returns them oldest first.
fn History.rewind(self, edit slots: Slots, oldest: Number) -> List<Number> {
  var rewound = List<Number>()
  var pending: List<Position> = [slots.follow(slots.at(@entry(oldest).into))]
  while pending.pop() is some(survivor) {
    var number = slots.last_merge(survivor), has_lost_aliases = false
    while number >= oldest {
      entry = @entry(number)
      if entry.effect is :retired(id) {
        retired = slots.at(id)
        slots.cut(retired)
        pending.push(retired)
        has_lost_aliases = true
      }

      rewound.push(number)
      number = entry.previous
    }

    slots.set_last_merge(survivor, number)
    if has_lost_aliases { slots.expire_shortcuts_to(survivor) }
  }

  rewound.sort_by_int(number => Int(number))
  rewound
}

// Returns a merge's duplicate and what it was merged into, as the curator named them.
pub fn History.named_by(self, number: Number) -> (u64, u64) {
  (@entry(number).duplicate, @entry(number).into)
}

// Returns the merges that make up a live record's work, oldest first.
pub fn History.merges(self, slots: Slots, live: Position) -> List<Number> {
  var merges = List<Number>()
  @each_merge(slots, live, (number, _) => merges.push(number))
  merges.sort_by_int(number => Int(number))
  merges
}

// Returns the other identifiers that lead to a live record, in ascending order.
pub fn History.aliases(self, slots: Slots, live: Position) -> List<u64> {
  var aliases = List<u64>()
  @each_merge(slots, live, (_, effect) => if effect is :retired(id) { aliases.push(id) })
  aliases.sort()
  aliases
}

// It doesn't recurse, since a chain can be millions of merges long.
fn History.each_merge(self, slots: Slots, live: Position, visit: fn(Number, Effect)) {
  var pending: List<Position> = [live]
  while pending.pop() is some(survivor) {
    var number = slots.last_merge(survivor)
    while number != 0 {
      entry = @entry(number)
      visit(number, entry.effect)
      if entry.effect is :retired(id) { pending.push(slots.at(id)) }
      number = entry.previous
    }
  }
}
