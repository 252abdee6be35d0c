// Keeps a table as bytes, which the caller stores.
part of redirects

// Returns the whole table as bytes. Two tables that have the same identifiers, declarations and
// merges, with the same ones undone, give the same bytes.
pub fn Table.save(edit self) -> List<u8> {
  var changes = Changes {
    added: @works.ids(),
    merges: @works.history.merges_after(0),
    undone: @works.history.undone(),
    declared: @distinctions.pairs(),
  }

  changes.sort()
  encoding.encode(:save, changes)
}
