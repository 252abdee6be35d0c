// Opens pieces that have the right checksum, but that no table gave.
import random
import /redirects { OpenRefusal, Table }
import /src/changes { Changes }
import /src/encoding { Layout }
import /src/point { Point }
import /src/works { Limits }
import /test/helpers { table_of }
import ./helpers/histories { Both, Tuning, nth_id, random_merge, random_step, with_records }
import ./helpers/pieces { end_of, refusal, sample }
import ./helpers/plain { Model }
import ./helpers/tables { peeked }

// The save is named whether or not an update that's out of sequence comes after it.
fn expect_damaged(save: [u8]) {
  (_, a, _) = sample()
  expect refusal(save, []) == (:save, :damaged)
  expect refusal(save, [a]) == (:save, :damaged)
}

test "a forged save that no table could hold is damaged, and is named before a later fault" {
  changes = each(
    Changes { added: [1], merges: [(1, 2)] },
    Changes { added: [1], merges: [(2, 1)], undone: [1] },
    Changes { added: [1, 2], merges: [(1, 2)], undone: [0] },
    Changes { added: [1, 2], merges: [(1, 2)], undone: [2] },
    Changes { added: [1], declared: [(1, 2)] },
    Changes { added: [1, 2, 3], merges: [(1, 2), (2, 3)], declared: [(1, 3)] },
  )

  expect_damaged(encoding.encode(:save_v1, Point {}, changes))
}

test "a forged save that doesn't start from an empty table is damaged too" {
  expect_damaged(encoding.encode(:save_v1, Point { fingerprint: 1 }, Changes {}))
}

test "a forged join of distinct records is never made, even if a later update undoes it" {
  joined = Changes { added: [1, 2], merges: [(1, 2)], declared: [(1, 2)] }
  save = encoding.encode(:save_v1, Point {}, joined)
  update = encoding.encode(:update_v1, end_of(save), Changes { undone: [1] })
  expect refusal(save, []) == (:save, :damaged)
  opened = Table.open(save, [update])
  expect peeked(opened) == [1, 2] and opened.peek(3) is none and opened.peek(4) is none
}

test "a save with more than a table has room for is damaged" {
  var index = table_of([1, 2, 3])
  index.merge(1, into: 2)
  index.undo(index.merge(2, into: 3))
  limits = each(Limits { identifiers: 2 }, Limits { merges: 0 }, Limits { merges: 1 })
  expect redirects.open_with_limits(index.save(), [], limits) fails OpenRefusal {
    piece: :save,
    fault: :damaged,
  }
}

// Changes that are in order, and otherwise pay no attention to what's allowed.
fn forged_changes(edit rng: random.Rng, model: Model) -> Changes {
  var changes = Changes {}
  for _ in 0..rng.below(5) {
    (a, b) = (nth_id(rng.below(8)), nth_id(rng.below(8)))
    match rng.below(8) {
      0 => changes.added.push_unique(a)
      1 | 2 => changes.undone.push_unique(u32(random_merge(edit rng, model)))
      3 if a != b => changes.declared.push_unique((min(a, b), max(a, b)))
      else => changes.merges.push((a, b))
    }
  }

  changes.sort()
  changes
}

test "a forged update opens just if a table could hold the result, which keeps the rules" (
  seed: u64,
  tuning: Tuning,
) {
  var rng = random.new(seed), both = with_records(6, tuning), updates = List<List<u8>>()
  save = both.index.save()
  var start = end_of(save)
  expect start.change_count == 6
  for _ in 0..30 {
    layout: Layout = if rng.chance(0.5) { :update_v2 } else { :update_v1 }
    changes = forged_changes(edit rng, both.model)
    updates.push(encoding.encode(layout, start, changes))
    if both.model.after(changes) is some(model) {
      start = start.after(changes)
      expect start.merge_count == model.merge_count
      both = Both { index: redirects.open_with_limits(save, updates, tuning.limits), model }
      both.expect_same_answers()
    } else {
      expect Table.open(save, updates) fails OpenRefusal {
        piece: :update(updates.size),
        fault: :damaged,
      }

      updates.pop()
    }
  }

  for _ in 0..20 { both.step(random_step(edit rng, both.model, 10)) }
}
