# Reviews

## 2027-01-08, at 93af7ac
One bug, which needs one particular identifier.

### Bug: a missing update goes unnoticed if all it did was add 6238072747940578789
Input:

```stet
var index = Table()
index.add(1)
save = index.save()
index.add(6238072747940578789)
first = index.update()
index.add(2)
second = index.update()
opened = Table.open(save, [second])  // `first` is missing.
```

**The right answer** is a refusal, `:update(1)` with `out_of_sequence`. README.md gives that fault to a piece that doesn't start from what those before it hold, "as when one is missing", and says that an identifier is any u64. The identifiers on either side of this one get that refusal.

**What it did:** it opened without a warning. The table has size 2 and doesn't know 6238072747940578789, so a published identifier is lost. Two related refusals give the wrong reason:
- If a third update merges that identifier into 2, opening with the second and third says that update 2 is damaged. It's intact, and update 1 should be out of sequence.
- Opening with `[first, first]` says that update 2 is damaged. It should be out of sequence.

An index that draws its identifiers at random will never meet this one. But it's `splitmix.mix(1)`, so an index that makes sparse identifiers by mixing a counter has it among its first two.

### For the owner to decide
README.md or NOTES.md names each of these gaps, so they aren't counted as bugs. Each could still hurt a user. The times are from a shared machine.
1. **Should undoing a work's newest merge stay quick when the work has many declarations?** Take a group of 100,000, each declared distinct from an outsider. Its 1,000 newest merges took 27 s to undo singly, newest first. Without declarations, a million took 0.2 s. With a million declarations, one undo takes 0.24 s, and a batch doesn't help a curator who has just one mistake to undo.
2. **Is a batch enough for taking back a large group?** Undoing the 1,000 oldest of 100,000 merges singly took 13 s, so a loop over all the numbers that `merge_all` returned would take about ten minutes. `undo_all` took back the other 99,000 in 29 ms.
3. **Should README.md warn that losing the last updates gives out merge numbers again?** Save 1 to 4, merge 1 into 2 (merge 1), and open the save without its update. Merging 3 into 4 is then merge 1 too. A curator who kept the first number undoes the wrong merge, with no refusal.
4. **Will saves ever come from someone who isn't trusted?** A save of 100,000 identifiers that were chosen to collide is 800 KB, and took 7 s to open. Half as many took a quarter of that.

The two open questions in NOTES.md behave as they're described there.

### What was tried, and found right
- 20,000 random histories of up to 121 identifiers, and 200 of 40,000, against a new plain replay, with the shipped limits. They mixed groups of thousands, single and batch undos, declarations, saves, updates and reopening. Their identifiers included 0, the largest, and those at both ends of the stamps' range. No answer was wrong, no undo panicked, and a table's own pieces always opened.
- A save and an update written in Python from README.md's format alone. They were the same bytes as the table's.
- Updates that were swapped, came from a forked table or followed a lost save, an empty save, and pieces joined together. Each was refused for the right piece and reason.
- Times for a chain, a group and chained pairs of a million identifiers, merged and then undone newest first, in and out of the stamps' range. Each took under a second, and a million updates opened in under two. None of about 180 strides of identifiers was slow.
- Groups of 100,000 with none, one or ten declarations each, and one that was already merged. They took 1.3 to 2.4 times as long as their single merges, and gave the same saves.
- README.md's three examples, in a new project that imports the package.

Not tried: the real limits, which are in the billions, and running out of memory.
