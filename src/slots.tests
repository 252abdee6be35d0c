import random
import ./history { History }

test "identifiers that collide in the last slot wrap around to the first" {
  var slots = Slots(6), colliding = List<u64>()
  for id in u64(0)..1000 {
    if slots.home(id) == slots.slots.size - 1 { colliding.push(id) }
  }

  for id in colliding[..3] { slots.insert(id) }
  expect colliding[..4].map(id => slots.find(id)) == [9, 0, 1, none]
}

test "probes stay short in a table at its capacity, whatever the stride of the identifiers" {
  stride: u64 = each(1, 1000, 1 << 32, 1 << 50)
  var slots = Slots(5000), extra_steps = 0
  for n in u64(0)..5000 {
    id = n * stride
    slots.insert(id)
    extra_steps += (Int(slots.probe(id)) - slots.home(id)).floor_mod(slots.slots.size)
  }

  // Random identifiers average one step past their home.
  expect extra_steps < 6000
}

// How many slots a lookup visits once its probe has found the first.
fn Slots.lookups(self, id: u64) -> Int {
  var at = @at(id), count = 1
  while not @is_live(at) {
    at = @next(at)
    count += 1
  }

  count
}

// Links 0 to 1, 1 to 2 and so on, up to `last`.
fn chain(last: u64) -> Slots {
  var slots = Slots(0)
  for id in 0..=last { slots.insert(id) }
  for id in 0..last { slots.link(slots.at(id), slots.at(id + 1)) }
  slots
}

test "one lookup shortens a whole chain, and leaves its links alone" {
  var slots = chain(50)
  links = copy slots.links
  expect slots.lookups(0) == 51
  expect slots.resolve(slots.at(0)) == slots.at(50)
  for id in u64(0)..50 {
    expect slots.lookups(id) == 2 and slots.is_direct(slots.at(id))
  }

  expect slots.lookups(50) == 1 and slots.links == links
}

test "a shortcut still helps after the table grows and its target is merged away" {
  var slots = chain(50)
  _ = slots.resolve(slots.at(0))
  for id in u64(51)..200 { slots.insert(id) }
  slots.link(slots.at(50), slots.at(51))
  expect slots.lookups(0) == 3 and slots.follow(slots.at(0)) == slots.at(51)
}

test "an undo expires only the shortcuts to the record that lost aliases" {
  var slots = Slots(0), history = History()
  for id in u64(0)..30 { slots.insert(id) }

  // Three chains, which end at 9, 19 and 29.
  for id in u64(0)..30 {
    if id % 10 != 9 { _ = history.record(edit slots, id, id + 1) }
  }

  for id in u64(0)..30 { _ = slots.resolve(slots.at(id)) }
  mistake = history.record(edit slots, 19, 29)
  history.undo(edit slots, mistake, _ => false)
  for id in u64(0)..30 { expect slots.is_direct(slots.at(id)) == not 20 <= id < 29 }

  _ = slots.resolve(slots.at(20))
  for id in u64(0)..30 { expect slots.is_direct(slots.at(id)) }
}

// The slots that a lookup would visit if there were no shortcuts.
fn Slots.path_by_links(self, start: Position) -> List<Position> {
  var path: List<Position> = [start], at = start
  while @links[at].parent != at {
    at = @links[at].parent
    expect not path.has(at)
    path.push(at)
  }

  path
}

test "links never loop, and a current shortcut stays on its slot's path" (seed: u64) {
  var rng = random.new(seed), slots = Slots(0), history = History(), in_force = List<u32>()
  slots.insert(0)
  for _ in 0..120 {
    (a, b) = (u64(rng.below(slots.size)), u64(rng.below(slots.size)))
    match rng.below(6) {
      0 => slots.insert(u64(slots.size))
      1 => _ = slots.live_id(a)
      2 | 3 if not in_force.is_empty() => {
        mistake = in_force.swap_remove(rng.below(in_force.size))
        history.undo(edit slots, mistake, _ => false)
      }
      else => in_force.push(history.record(edit slots, a, b))
    }

    for id in 0..u64(slots.size) {
      at = slots.at(id)
      path = slots.path_by_links(at)
      Shortcut { target, stamp } = slots.slots[at].shortcut
      expect path.has(target) or stamp < slots.links[target].generation
      expect path.last() == slots.follow(at)
    }
  }
}
