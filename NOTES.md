# Notes

## Rules that must always hold
1. Every identifier that we've ever published leads to exactly one live record, and redirects never loop.
2. Two records that we declared distinct are never joined, by any chain of merges. A merge is refused just when it would join them, names an unknown identifier or has no number left, whatever was refused before.
3. After we undo a merge, every answer is what it would be if that merge alone had never been recorded.
4. After a group is merged, the table holds just what its merges would have given if made singly. So each of its identifiers leads to the record that the one to keep led to before, and no other work has changed.
5. Looking up an identifier never changes an answer, and nor does saving or giving an update. A refused request isn't recorded, so it changes no answer, even if what stopped it is later undone.
6. A work's aliases are exactly the old identifiers that lead to it.
7. A reference usually takes one or two lookups, however long its chain of merges is. It never follows more than one link, even for a caller who can only read, and follows none in a table that's just been opened.
8. A table's own save and updates, whole and in order, always open, on any machine and in every later release. The opened table answers every call, now and after any further changes, as the original would have, apart from where its next update starts.
9. If one table's pieces open, and the updates are of version 2, the table holds just what the original did at the last of them, whichever were left out, repeated or moved.
10. If an update is taken just before a save, later updates follow both the old pieces and that save.
11. Whatever bytes are opened, we get a refusal or a table that keeps all our rules. They never crash the program, or take memory out of proportion to their length.

## Other rules
- Adding an identifier again changes nothing, even if it's now an alias.
- A merge is remembered by the identifiers that the curator named, and follows them if an earlier merge is undone.
- A merge that joins nothing new is kept, and holds the two together if what joined them is undone.
- Making a merge again after its undo gives it a new number.
- A declaration stays with the two identifiers that it named, and not with the records that they led to then.
- Two tables hold the same if they have the same identifiers, declarations and numbered merges, with the same ones undone. Their saves are then the same bytes.
- An update is in sequence after any pieces that hold what it starts from, whichever table gave them. So one with no changes can be repeated or left out.
- A piece that's cut to nothing is damaged, and so is one whose signature or version alone was altered. Only an intact piece is refused as a later version.
- A forged piece is damaged if it lists anything out of order, or repeats an addition, an undo or a declaration.
- Opening needn't refuse a forged piece for a merge that a later update undoes, even one that joins distinct records. That merge is never made. Without the later update, the piece is refused.
