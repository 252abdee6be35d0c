// What the scripts in this folder share. The tests make their tables with these too.
import redirects { Id, Table }

pub fn check(holds: Bool, what: Literal) {
  if not holds { panic(what) }
}

pub fn ids_from(first: Id, count: Id) -> List<Id> { List.filled_by(Int(count), n => first + Id(n)) }

// A table with a live record for each identifier. Give `empty` to set its capacity or its limits.
pub fn table_of(ids: [Id], take empty: Table = Table()) -> Table {
  for id in ids { empty.add(id) }
  empty
}
