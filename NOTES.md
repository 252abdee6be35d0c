# Notes

## Open questions
- **Should a group be quick to refuse again if it has a third work with many declarations?** The rule for repeated refusals speaks of two works. It's taken to cover a group's two conflicting works, while any others are checked each time, as their single merges would be. The alternative is to remember which works may be joined too, whose memory wouldn't be bounded by the declarations.

## Rules that must always hold
1. Every identifier that we've ever published leads to exactly one live record.
2. Redirects never loop.
3. Two records that we declared distinct are never joined, by any chain of merges.
4. After we undo a merge, every answer is what it would be if that merge alone had never been recorded.
5. Looking up an identifier never changes an answer, and nor does saving, giving an update or a request that's refused.
6. A work's aliases are exactly the old identifiers that lead to it.
7. A reference usually takes one or two lookups, however long its chain of merges is. It never follows more than one link, even for a caller who can only read, and follows none in a table that's just been opened.
8. An opened table answers every call, now and after any further changes, as the original would have, apart from where its next update starts.
9. Whatever bytes are opened, we get a refusal or a table that keeps all our rules. They never crash the program, or take memory out of proportion to their length.
10. A table's own save and updates, whole and in order, always open and give the same answers, on any machine and in every later release.
11. After a group is merged, each of its identifiers leads to the record that the one to keep led to before, and no other work has changed.
12. After a group is merged, the table holds just what its merges would have given if made singly.
13. If one table's pieces open, and the updates are of version 2, the table holds just what the original did at the last of them, whichever were left out, repeated or moved.
14. If an update is taken just before a save, later updates follow both the old pieces and that save.
15. A merge is refused just when it would join distinct records, names an unknown identifier or has no number left, whatever was refused before.

## Other rules
- Identifiers are 64-bit numbers that the index chooses, never an outsider.
- A merge or a declaration that names an identifier that was never added is refused.
- Adding an identifier again changes nothing, even if it's now an alias.
- A merge that names an alias joins whole records. It's remembered by the identifiers that the curator named, and follows them if an earlier merge is undone.
- A merge that joins nothing new is kept, and holds the two together if what joined them is undone.
- A refused merge isn't recorded, so it doesn't take effect if what stopped it is later undone.
- Two identifiers that share a record can't be declared distinct until what joins them is undone.
- A declaration stays with the two identifiers that it named, and not with the records that they led to then.
- If several declarations stop a merge, the refusal names the lowest pair, with the duplicate's side first.
- While neither of two works changes, refusing to join them again is quick, however many declarations they have.
- A group gets one ordinary merge for each duplicate, in the list's order, even for one that already leads to the same record. A repeat counts at its first place, and the identifier to keep is skipped, though its aliases and its record aren't.
- A group that would join distinct records, even two of its duplicates, or that the table has too few merge numbers for, is refused whole.
- A group's entry for the identifier to keep is skipped even if it's unknown. So the group 7, 9 into 7 is refused for 9 if both are unknown.
- A group is refused for its first unknown duplicate, or else an unknown identifier to keep, even if the list is empty. Next comes a lack of merge numbers, and then a declaration.
- If declarations stop a group, the refusal names the pair that its first refused merge would have named, had they been made singly.
- Merging a group takes no more than a few times as long as its single merges would.
- Merges are numbered from 1. Each can be undone once, and making it again gives it a new number.
- Many undos in one work should be made as a batch. Made singly, their time grows with the square of their number.
- Aliases are listed in ascending order, without the live record. Merges are listed oldest first, without those that are undone.
- Two tables hold the same if they have the same identifiers, declarations and numbered merges, with the same ones undone. Their saves are then the same bytes.
- An update is in sequence after any pieces that hold what it starts from, whichever table gave them. So one with no changes can be repeated or left out.
- A piece that's cut to nothing is damaged, and so is one whose signature or version alone was altered. Only an intact piece is refused as a later version.
- A forged piece is damaged if it lists anything out of order, or repeats an addition, an undo or a declaration.
- Opening needn't refuse a forged piece for a merge that a later update undoes, even one that joins distinct records. That merge is never made. Without the later update, the piece is refused.
