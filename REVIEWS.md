# Reviews

## 2027-01-08, at 93af7ac
One bug, which needs one particular identifier.

### Bug: a missing update goes unnoticed if all it did was add 6238072747940578789
Input:

```stet
var index = Table()
index.add(1)
save = index.save()
index.add(6238072747940578789)
first = index.update()
index.add(2)
second = index.update()
opened = Table.open(save, [second])  // `first` is missing.
```

**The right answer** is a refusal, `:update(1)` with `out_of_sequence`. README.md gives that fault to a piece that doesn't start from what those before it hold, "as when one is missing", and says that an identifier is any u64. The identifiers on either side of this one get that refusal.

**What it did:** it opened without a warning. The table has size 2 and doesn't know 6238072747940578789, so a published identifier is lost. Two related refusals give the wrong reason:
- If a third update merges that identifier into 2, opening with the second and third says that update 2 is damaged. It's intact, and update 1 should be out of sequence.
- Opening with `[first, first]` says that update 2 is damaged. It should be out of sequence.

An index that draws its identifiers at random will never meet this one. But it's `splitmix.mix(1)`, so an index that makes sparse identifiers by mixing a counter has it among its first two.

### For the owner to decide
README.md or NOTES.md names each of these gaps, so they aren't counted as bugs. Each could still hurt a user. The times are from a shared machine.
1. **Should undoing a work's newest merge stay quick when the work has many declarations?** Take a group of 100,000, each declared distinct from an outsider. Its 1,000 newest merges took 27 s to undo singly, newest first. Without declarations, a million took 0.2 s. With a million declarations, one undo takes 0.24 s, and a batch doesn't help a curator who has just one mistake to undo.
2. **Is a batch enough for taking back a large group?** Undoing the 1,000 oldest of 100,000 merges singly took 13 s, so a loop over all the numbers that `merge_all` returned would take about ten minutes. `undo_all` took back the other 99,000 in 29 ms.
3. **Should README.md warn that losing the last updates gives out merge numbers again?** Save 1 to 4, merge 1 into 2 (merge 1), and open the save without its update. Merging 3 into 4 is then merge 1 too. A curator who kept the first number undoes the wrong merge, with no refusal.
4. **Will saves ever come from someone who isn't trusted?** A save of 100,000 identifiers that were chosen to collide is 800 KB, and took 7 s to open. Half as many took a quarter of that.

The two open questions in NOTES.md behave as they're described there.

### What was tried, and found right
- 20,000 random histories of up to 121 identifiers, and 200 of 40,000, against a new plain replay, with the shipped limits. They mixed groups of thousands, single and batch undos, declarations, saves, updates and reopening. Their identifiers included 0, the largest, and those at both ends of the stamps' range. No answer was wrong, no undo panicked, and a table's own pieces always opened.
- A save and an update written in Python from README.md's format alone. They were the same bytes as the table's.
- Updates that were swapped, came from a forked table or followed a lost save, an empty save, and pieces joined together. Each was refused for the right piece and reason.
- Times for a chain, a group and chained pairs of a million identifiers, merged and then undone newest first, in and out of the stamps' range. Each took under a second, and a million updates opened in under two. None of about 180 strides of identifiers was slow.
- Groups of 100,000 with none, one or ten declarations each, and one that was already merged. They took 1.3 to 2.4 times as long as their single merges, and gave the same saves.
- README.md's three examples, in a new project that imports the package.

Not tried: the real limits, which are in the billions, and running out of memory.

## 2027-01-08, second review, at 4ed2d02
No new kind of bug. The one above is still there, and it can lose a declaration or a merge as well as an identifier.

### Bug: a missing update can also go unnoticed if all it held was a declaration or a merge
Input:

```stet
const other: u64 = 16615945980102658620

var index = Table()
index.add(1)
index.add(other)
save = index.save()
index.declare_distinct(1, other)
first = index.update()
index.add(2)
second = index.update()
var opened = Table.open(save, [second])  // `first` is missing.
opened.merge(1, into: other)
```

**The right answer** is that opening is refused, with `:update(1)` and `out_of_sequence`, as README.md says of a missing update. It is refused if `other` is one higher.

**What it did:** it opened without a warning, and then merged the two records that had been declared distinct. A merge is lost in the same way. Make `other` 18192437453328564145, and merge 1 into it in place of the declaration. The table opens, and 1 leads to itself.

These two numbers were worked out from README.md's format, and no index is likely to meet them by chance. They matter because a fix for 6238072747940578789 alone would leave them.

### For the owner to decide
README.md or NOTES.md names each of these gaps, so they aren't counted as bugs. The four above are still open. The times are from a shared machine.
1. **Should a mistaken declaration be permanent?** Declare 1 and 2 distinct by a slip, and no call can take that back, so those duplicates can never be merged. The ways out are to open pieces from before it and make all the later changes again, or to build a new table.
2. **Should README.md warn against taking a save as a backup?** Store a save, add 2, take a second save to keep elsewhere, add 3, and store an update beside the first save. Every call succeeds. It only shows at the next restart, when that update is out of sequence, and it can't be opened without the backup.
3. **Should undoing a group say that it separated nothing?** Merge 1 and 2 into 3 twice, as a matching run that's repeated would, and undo the first run's numbers. The undo succeeds, and 1 still leads to 3. A curator has to know to look in `merges` for the others.
4. **Should a refused merge stay quick when both works have many declarations?** With 100,000 declarations between two works, 5,000 refused merges of them took 9 s. So a run that proposes all 100,000 pairs would take three minutes.

README.md's figures for memory leave out two things. A million declarations between separate pairs took about 270 MB. And merging two groups of 5,000 and undoing that keeps about 120 bytes each time, where it says 32.

### What was tried, and found right
- A caller built for JavaScript, for WebAssembly and as a Python library. Each made 940,000 calls, and gave the same answers, refusal texts and saved bytes as a new plain version in Python. The identifiers lay around 2^31, 2^32, 2^53 and the stamps' range, and some groups had over 4,096.
- All 115,975 ways to make five merges, undone in every order and as every batch. They ran with ordinary identifiers, those in the stamps' range and a mix, and with three sets of lower limits. No answer was wrong, and nothing panicked.
- 200 million identifiers with 40 million merges, 4 million of them undone. The save was 2.3 GB, took 9 s to make and 21 s to open, and gave the right answers for the third that were checked. The table held about 9 GB, and saving or opening took that to 14 or 15 GB.
- 28 schemes of 500,000 identifiers, such as ISBNs, timestamps, packed text and reversed bits, through adding, declaring, merging a group, listing, undoing, saving and opening. None was slow.
- Undoing a work's second newest merge, a redundant one, and its merge into a lone record, 1,000 times each. They took about a microsecond, whether the work had 10,000 identifiers or a million.
- `peek` on four cores at once, through expired stamps.
- Opening under too low a memory limit, which stopped only that task.
- `stet release`, and `stet prove` and `stet prove deps` in a project that imports the package.

Not tried: the real limits, a save of over 4 GB, another kind of processor, and running out of memory partway through a change.
