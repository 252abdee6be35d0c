// A curator merges three records of one paper, and by mistake its erratum too.
import redirects { Id, Table }

const preprint: Id = 9_107_031
const reprint: Id = 18_442_010
const article: Id = 31_452_104
const erratum: Id = 31_999_887
const erratum_scan: Id = 77_000_456_123

fn print_redirects(edit index: Table, heading: Str) {
  Console.print(heading)
  references = [preprint, erratum_scan, 404]
  for i, answer in index.resolve_all(references) {
    Console.print("  {references[i]} -> {answer.map(record => "{record}") else "unknown"}")
  }

  if index.aliases(article) is some(aliases) { Console.print("  aliases of {article}: {aliases}") }
}

fn main() {
  var index = Table()
  for id in [preprint, reprint, article, erratum, erratum_scan] { index.add(id) }
  index.merge(preprint, into: reprint)
  mistake = index.merge(erratum, into: reprint)
  index.merge(reprint, into: article)
  index.merge(erratum_scan, into: erratum)
  print_redirects(edit index, "With the mistake:")

  // The scan was merged into the erratum later on, and leaves with it.
  index.undo(mistake)
  print_redirects(edit index, "After undoing it:")

  index.declare_distinct(erratum, article)
  _ = index.merge(erratum_scan, into: preprint) catch refusal {
    Console.print("Refused: {refusal}")
  }
}
