test "identifiers that overflow the last line wrap around to the first" {
  var slots = Slots(12)
  colliding = List.filled_by(1000, n => u64(n)).filter(id => slots.lines.home(id) == 23)
  for id in colliding[..6] { _ = slots.add(id, Shortcut(id)) }
  expect colliding[..7].map(id => slots.find(id)) == [23, 22, 21, 20, 3, 2, none]
}

test "probes stay short in a table at its capacity, whatever the stride of the identifiers" {
  stride: u64 = each(1, 673, 1000, 1353, 1 << 32, 1 << 50)
  var slots = Slots(5000), extra_lines = 0, at_home = 0
  for n in u64(0)..5000 {
    id = n * stride
    _ = slots.add(id, Shortcut(id))
    distance = Int(line_start(slots.lines.probe(id))) - line_start(slots.lines.home(id))
    extra_lines += distance.floor_mod(slots.lines.slots.size) / line_size
    at_home += Int(slots.find(id) == slots.lines.home(id))
  }

  // Of random identifiers, 75% are in their home, and they average 0.06 lines past its line.
  expect at_home > 3600 and extra_lines < 400
}

test "growth keeps every shortcut and link, even where the identifiers crowd together" {
  // They're drawn from the first, a middle or the last fiftieth of the homes, or from all of them.
  (low, high) = each((0, 20), (500, 520), (980, 1000), (0, 1000))
  gauge = Slots(500)
  var slots = Slots(0), ids = List<u64>(), id: u64 = 0
  while ids.size < 800 {
    if low <= gauge.lines.home(id) < high { ids.push(id) }
    id += 1
  }

  for n, added in ids {
    expect slots.add(added, Shortcut(added + 7))
    slots.set_link(slots.at(added), u32(n))
  }

  expect slots.lines.slots.count(slot => not slot.is_vacant()) == 800
  for n, added in ids {
    expect slots.shortcut(slots.at(added)) == Shortcut(added + 7)
    expect slots.link(slots.at(added)) == n
  }
}

test "growth doesn't lose an identifier whose probe wraps through slots that have yet to move" {
  // The last block to move is just the first line, which is full until then.
  var slots = Slots((block_size + line_size) / 2)
  grown = Slots(slots.lines.slots.size)
  candidates = List.filled_by(20_000, n => u64(n))
  first = candidates.filter(id => line_size <= grown.lines.home(id) < 2 * line_size)
  last = candidates.filter(id => grown.lines.home(id) >= grown.lines.slots.size - line_size)
  ids = first[..line_size] + last[..2 * line_size]
  for id in ids { _ = slots.add(id, Shortcut(id)) }
  slots.grow()
  expect ids.all(id => slots.find(id) is not none)
}
