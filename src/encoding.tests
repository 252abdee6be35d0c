const sample = Changes {
  start: 77,
  added: [0, 5, u64.max_value()],
  merges: [(5, 0), (5, 5)],
  undone: [1, 2],
  declared: [(0, 5), (0, 6)],
}

// Gives bytes the checksum that a forger would.
fn sealed(body: [u8]) -> List<u8> { concat([body, crc.crc64(0, body).le_bytes()]) }

// Every kind of piece that has been written: a save, and an update of each version.
table Layout   | kind: Kind | start_count: u64? {
  save         | :save      | none
  first_update | :update    | none
  update       | :update    | 9
}

fn Layout.sample(self) -> List<u8> {
  encode(@kind, Changes { ..sample, start_count: @start_count })
}

fn sample_body(layout: Layout) -> List<u8> {
  bytes = layout.sample()
  copy bytes[..bytes.size - checksum_size]
}

test "changes read back as they were written" (kind: Kind, drawn: Changes) {
  var changes = Changes {
    ..drawn,
    start_count: if kind is :save { none } else { drawn.start_count },
    added: Set.of(drawn.added).keys(),
    undone: Set.of(drawn.undone).keys(),
    declared: Set.of(drawn.declared).keys().filter(((a, b)) => a < b),
  }

  changes.sort()
  expect decode(kind, encode(kind, changes)) == changes
}

test "neither kind is taken for the other, and nor is some other file" {
  expect decode(:save, encode(:update, sample)) fails :not_a_save
  expect decode(:update, encode(:save, sample)) fails :not_an_update
  expect decode(:save, each("?", "duplicate,into\n101,202\n303,101\n")) fails :not_a_save
}

test "bytes that are cut short, lengthened or altered are damaged" {
  layout = each(Layout.all)
  (kind, bytes) = (layout.kind, layout.sample())
  for size in 0..bytes.size { expect decode(kind, bytes[..size]) fails :damaged }
  for byte in u8(0)..=255 { expect decode(kind, concat([bytes, [byte]])) fails :damaged }
  for at in 0..bytes.size {
    for flipped in u8(1)..=255 {
      var altered = copy bytes
      altered[at] ^= flipped
      expect decode(kind, altered) fails :damaged
    }
  }
}

test "a later version is refused as that, whatever follows its number" {
  layout = each(Layout.all)
  var body = sample_body(layout)
  body.store_le32(version_at, each(if layout is :save { 2 } else { 3 }, u32.max_value()))
  expect decode(
    layout.kind,
    sealed(body.first_items(each(start_at, body.size))),
  ) fails :later_version
}

test "there was never a version 0" {
  layout = each(Layout.all)
  var body = sample_body(layout)
  body.store_le32(version_at, 0)
  expect decode(layout.kind, sealed(body)) fails :damaged
}

test "an update that has the other version's layout is damaged" {
  layout = each(Layout.first_update, :update)
  var body = sample_body(layout)
  body.store_le32(version_at, if layout is :update { 1 } else { 2 })
  expect decode(:update, sealed(body)) fails :damaged
}

test "a forged count is refused, even one that would wrap around to the right size" {
  layout = each(Layout.all)
  var body = sample_body(layout)
  at = counts_at + 8 * each(0..4)
  body.store_le64(at, body.load_le64(at) +% each(1, 1 << 40, 1 << 62, 1 << 63, u64.max_value()))
  expect decode(layout.kind, sealed(body)) fails :damaged
}

test "a forged checksum doesn't hide a wrong size" {
  layout = each(Layout.all)
  (kind, body) = (layout.kind, sample_body(layout))
  for size in version_at..body.size { expect decode(kind, sealed(body[..size])) fails :damaged }
  expect decode(kind, sealed(concat([body, "?"]))) fails :damaged
}

test "a list that's out of order, or has a repeat, is damaged" {
  changes = each(
    Changes { added: [2, 1] },
    Changes { added: [1, 1] },
    Changes { undone: [2, 1] },
    Changes { undone: [1, 1] },
    Changes { declared: [(1, 3), (1, 2)] },
    Changes { declared: [(1, 2), (1, 2)] },
    Changes { declared: [(2, 1)] },
    Changes { declared: [(1, 1)] },
  )

  expect decode(:update, encode(:update, changes)) fails :damaged
}
