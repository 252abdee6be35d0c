// Two identifiers, as a merge or a declaration names them. Pairs are ordered by their first
// identifier, and then by their second.
pub type Pair = (u64, u64)
