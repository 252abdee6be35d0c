const start = Point { fingerprint: 77, change_count: 9 }

const sample = Changes {
  added: [0, 5, u64.max_value()],
  merges: [(5, 0), (5, 5)],
  undone: [1, 2],
  declared: [(0, 5), (0, 6)],
}

// Gives bytes the checksum that a forger would.
fn sealed(body: [u8]) -> List<u8> { concat([body, crc.crc64(0, body).le_bytes()]) }

fn Layout.sample(self) -> List<u8> { encode(self, start, sample) }

fn sample_body(layout: Layout) -> List<u8> {
  bytes = layout.sample()
  copy bytes[..bytes.size - checksum_size]
}

fn fault_in(kind: Kind, point: Point, bytes: [u8]) -> Fault? {
  _ = decode(kind, point, bytes) catch fault { return fault }
  none
}

test "changes read back as they were written" (layout: Layout, point: Point, drawn: Changes) {
  var changes = Changes {
    ..drawn,
    added: Set.of(drawn.added).keys(),
    undone: Set.of(drawn.undone).keys(),
    declared: Set.of(drawn.declared).keys().filter(((a, b)) => a < b),
  }

  changes.sort()
  expect decode(layout.kind, point, encode(layout, point, changes)) == changes
}

test "a piece is refused at another point just if its layout can tell the two apart" (
  layout: Layout,
  point: Point,
) {
  bytes = encode(layout, point, sample)
  fault: Fault = if layout is :save_v1 { :damaged } else { :out_of_sequence }
  for bit in 0..64 {
    other_fingerprint = Point { ..point, fingerprint: point.fingerprint ^ (1 << bit) }
    other_count = Point { ..point, change_count: point.change_count ^ (1 << bit) }
    expect fault_in(layout.kind, other_fingerprint, bytes) == fault
    expect fault_in(layout.kind, other_count, bytes)
      == if layout is :update_v2 { some(fault) } else { none }
  }
}

test "neither kind is taken for the other, and nor is some other file" {
  expect decode(:save, start, Layout.update_v1.sample()) fails :not_a_save
  expect decode(:update, start, Layout.save_v1.sample()) fails :not_an_update
  expect decode(:save, start, each("?", "duplicate,into\n101,202\n303,101\n")) fails :not_a_save
}

test "bytes that are cut short, lengthened or altered are damaged" {
  layout = each(Layout.all)
  (kind, bytes) = (layout.kind, layout.sample())
  for size in 0..bytes.size { expect decode(kind, start, bytes[..size]) fails :damaged }
  for byte in u8(0)..=255 {
    expect decode(kind, start, concat([bytes, [byte]])) fails :damaged
  }

  for at in 0..bytes.size {
    for flipped in u8(1)..=255 {
      var altered = copy bytes
      altered[at] ^= flipped
      expect decode(kind, start, altered) fails :damaged
    }
  }
}

test "a later version is refused as that, whatever follows its number" {
  layout = each(Layout.all)
  var body = sample_body(layout)
  body.store_le32(version_at, each(if layout is :save_v1 { 2 } else { 3 }, u32.max_value()))
  expect decode(
    layout.kind,
    start,
    sealed(body.first_items(each(fingerprint_at, body.size))),
  ) fails :later_version
}

test "there was never a version 0" {
  layout = each(Layout.all)
  var body = sample_body(layout)
  body.store_le32(version_at, 0)
  expect decode(layout.kind, start, sealed(body)) fails :damaged
}

test "an update that has the other version's layout is damaged" {
  layout = each(Layout.update_v1, :update_v2)
  var body = sample_body(layout)
  body.store_le32(version_at, if layout is :update_v2 { 1 } else { 2 })
  expect decode(:update, start, sealed(body)) fails :damaged
}

test "a forged count is refused, even one that would wrap around to the right size" {
  layout = each(Layout.all)
  var body = sample_body(layout)
  at = counts_at + 8 * each(0..4)
  body.store_le64(at, body.load_le64(at) +% each(1, 1 << 40, 1 << 62, 1 << 63, u64.max_value()))
  expect decode(layout.kind, start, sealed(body)) fails :damaged
}

test "a forged checksum doesn't hide a wrong size" {
  layout = each(Layout.all)
  (kind, body) = (layout.kind, sample_body(layout))
  for size in version_at..body.size {
    expect decode(kind, start, sealed(body[..size])) fails :damaged
  }

  expect decode(kind, start, sealed(concat([body, "?"]))) fails :damaged
}

test "a list that's out of order, or has a repeat, is damaged" {
  changes = each(
    Changes { added: [2, 1] },
    Changes { added: [1, 1] },
    Changes { undone: [2, 1] },
    Changes { undone: [1, 1] },
    Changes { declared: [(1, 3), (1, 2)] },
    Changes { declared: [(1, 2), (1, 2)] },
    Changes { declared: [(2, 1)] },
    Changes { declared: [(1, 1)] },
  )

  expect decode(:update, start, encode(:update_v1, start, changes)) fails :damaged
}
