# Notes

## Open questions
- **Are identifiers numbers?** The spec only calls them sparse. They're taken to be any 64-bit unsigned number that the index chose, so an index of DOIs has to number them first.
- **Can an outsider choose identifiers, as they could if those were hashes of DOIs?** It's taken that they can't, so the table's hash is fixed. Adding 100,000 identifiers that were chosen to collide takes 12 s, where others take 3 ms. The alternative is a secret key that each table's caller supplies.
- **What does a merge mean if it names an identifier that's already an alias?** It's taken to say that the two identifiers are one work, so their whole records are joined. It's remembered by the identifiers that the curator named, and follows them if an earlier merge is undone.
- **Is a merge of two identifiers that already share a record kept?** It's taken to be. It changes nothing at the time, and holds the two together if what joined them is undone.
- **Can a declaration that two records are distinct be withdrawn?** The spec only undoes merges, so it can't.
- **Do curators undo thousands of one work's merges one at a time?** It's taken that they use `undo_all`. A single undo replays the work's later merges and files its declarations again, so 20,000 of them in one work can take 5 to 10 s, which grows with the square. The alternative is to index each work's merges and declarations by identifier, which costs memory and slows every merge.
- **Should the table save itself?** The spec doesn't ask for it, so the table is in memory only.

## Rules that must always hold
1. Every identifier that we've ever published leads to exactly one live record.
2. Redirects never loop.
3. Two records that we declared distinct are never joined, by any chain of merges.
4. After we undo a merge, every answer is what it would be if that merge alone had never been recorded.
5. Looking up an identifier never changes an answer, and nor does a request that's refused.
6. A work's aliases are exactly the old identifiers that lead to it.
7. A reference usually takes one or two lookups, however long its chain of merges is. It never follows more than one link, even for a caller who can only read.

## Other rules
- A merge or a declaration that names an identifier that was never added is refused.
- Adding an identifier again changes nothing, even if it's now an alias.
- A refused merge isn't recorded, so it doesn't take effect if what stopped it is later undone.
- Two identifiers that share a record can't be declared distinct until what joins them is undone.
- A declaration stays with the two identifiers that it named, and not with the records that they led to then.
- If several declarations stop a merge, the refusal names the lowest pair, with the duplicate's side first.
- Merges are numbered from 1. Each can be undone once, and making it again gives it a new number.
- Aliases are listed in ascending order, without the live record. Merges are listed oldest first, without those that are undone.
