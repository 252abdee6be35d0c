// Reads a whole table, for a test to compare.
import /redirects { Id, Table }

// What each identifier leads to, in a table whose identifiers count up from 1. It only peeks, so
// stale shortcuts are still there for later calls to meet.
pub fn peeked(index: Table) -> List<Id?> {
  List.filled_by(index.size(), n => index.peek(Id(n + 1)))
}

// The same by `resolve`, which shortens every chain.
pub fn resolved(edit index: Table) -> List<Id?> {
  List.filled_by(index.size(), n => index.resolve(Id(n + 1)))
}

// It saves a copy, so the table's next update still starts where it did.
pub fn save_of(take index: Table) -> List<u8> { index.save() }
