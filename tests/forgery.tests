// Opens pieces that have the right checksum, but that no table gave.
import /redirects { OpenRefusal, Table }
import /src/changes { Changes }
import /src/encoding
import /src/works { Limits }
import /test/helpers { table_of }
import ./helpers/pieces { refusal, sample }
import ./helpers/tables { peeked }

test "a forged save that no table could hold is damaged, and is named before a later fault" {
  forged = each(
    Changes { start: 1 },
    Changes { added: [1], merges: [(1, 2)] },
    Changes { added: [1], merges: [(2, 1)], undone: [1] },
    Changes { added: [1, 2], merges: [(1, 2)], undone: [0] },
    Changes { added: [1, 2], merges: [(1, 2)], undone: [2] },
    Changes { added: [1], declared: [(1, 2)] },
    Changes { added: [1, 2, 3], merges: [(1, 2), (2, 3)], declared: [(1, 3)] },
  )

  (_, a, _) = sample()
  expect refusal(encoding.encode(:save, forged), []) == (:save, :damaged)
  expect refusal(encoding.encode(:save, forged), [a]) == (:save, :damaged)
}

test "a forged join of distinct records is never made, even if a later update undoes it" {
  joined = Changes { added: [1, 2], merges: [(1, 2)], declared: [(1, 2)] }
  save = encoding.encode(:save, joined)
  update = encoding.encode(:update, Changes { start: joined.end(0), undone: [1] })
  expect refusal(save, []) == (:save, :damaged)
  opened = Table.open(save, [update])
  expect peeked(opened) == [1, 2] and opened.peek(3) is none and opened.peek(4) is none
}

test "a save with more than a table has room for is damaged" {
  var index = table_of([1, 2, 3])
  index.merge(1, into: 2)
  index.undo(index.merge(2, into: 3))
  limits = each(Limits { identifiers: 2 }, Limits { merges: 0 }, Limits { merges: 1 })
  expect redirects.open_with_limits(index.save(), [], limits) fails OpenRefusal {
    piece: :save,
    fault: :damaged,
  }
}
