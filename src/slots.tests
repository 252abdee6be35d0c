test "identifiers that collide in the last slot wrap around to the first" {
  var slots = Slots(6), colliding = List<u64>()
  for id in u64(0)..1000 {
    if slots.home(id) == slots.slots.size - 1 { colliding.push(id) }
  }

  for id in colliding[..3] { slots.insert(id) }
  expect colliding[..4].map(id => slots.find(id)) == [9, 0, 1, none]
}

test "probes stay short in a table at its capacity, whatever the stride of the identifiers" {
  stride: u64 = each(1, 1000, 1 << 32, 1 << 50)
  var slots = Slots(5000), extra_steps = 0
  for n in u64(0)..5000 {
    id = n * stride
    slots.insert(id)
    extra_steps += (Int(slots.probe(id)) - slots.home(id)).floor_mod(slots.slots.size)
  }

  // Random identifiers average one step past their home.
  expect extra_steps < 6000
}
