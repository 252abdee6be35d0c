# Inside the table
This page is for someone who changes the package. README.md says what a caller can rely on, and FORMAT.md gives the stored bytes.

## How it works
Each open-addressed slot has the link that its merge made, and a shortcut to its live record.
- In a small work, of up to 15 merges, the shortcut is the record's own identifier, so a reference takes one lookup. A merge or an undo rewrites the few shortcuts that it affects.
- In a larger work, and in some that used to be, the shortcut is a stamp, and a second lookup finds the record that's filed under it. If a merge would have to restamp more than about 4,000 aliases, and each links straight to its record, their stamp expires instead. A reference to one then follows that one link, which takes two more lookups, and `resolve` restamps its slot.

An undo rewinds one work to before the merge, and replays the rest in a small table of its own. Then it rewrites the slots that have changed. The works that are left are its remnants, and the largest keeps the stamp.

A declaration is filed under the live record of each of its identifiers, so checking a merge never visits a work's aliases. What keeps two works apart is their conflict, which is remembered if both have many declarations.

Each update starts at a point in the table's history, which is a fingerprint and two counts. Opening reads all the pieces first, to learn which merges end up undone. It then makes the others in order, and only gives the undone ones their numbers, so it never repeats an undo.

## Where the code is
| Files | What they hold |
|-|-|
| redirects.stet, saving.stet | The public calls, with their claims. |
| rules.stet, src/journal.stet | The terms of those claims, and the plain version that they're proved against. |
| src/slots.stet, src/growing.stet | The open-addressed slots. |
| src/works.stet, src/merging.stet, src/undoing.stet, src/filing.stet, src/stamps.stet | The links, shortcuts and stamps, and how each call keeps them in step. |
| src/history.stet, src/replay.stet, src/forest.stet | The numbered merges, and an undo's replay. |
| src/distinctions.stet, src/searching.stet, src/gathering.stet, src/conflicts.stet, src/filter.stet | The declarations, and the checks of a merge or a group against them. |
| src/changes.stet, src/point.stet, src/encoding.stet, src/sequence.stet | What a piece lists, where it starts, its bytes, and reading several in order. |
| src/proofs/ | The invariants and lemmas. Start from the invariant in src/proofs/works.stet, which ties the links, the shortcuts, the stamps and the history together. |

`stet doc FILE --code` prints a file without its proofs.

## Where the tests are
| File | Its subject |
|-|-|
| redirects.tests | Small cases of each call and refusal, including a table that's full at lowered limits. |
| tests/groups.tests | `merge_all`. |
| tests/model.tests | The table against a second plain version, after every step of random histories, and of every way to make and undo three merges of four records. The histories include groups, saves, updates and openings. With lowered limits, they have stamps that expire and refusals that are remembered. |
| tests/saving.tests | Everyday saving, updating and opening. |
| tests/order.tests | Updates that are left out, repeated or moved, including random orders with fingerprints that were made to collide. |
| tests/damage.tests | Three pieces, with each byte damaged in turn. |
| tests/forgery.tests | Forged pieces, which have to open just when the plain version could hold the result. |
| tests/format.tests | Fixed bytes of each version, which every later release has to open. |
| tests/memory.tests | The memory that a table takes. |
| src/works.tests | How many lookups a reference takes, that no undo takes a shortcut away, and that a work which shrinks gives back its memory. |
| src/slots.tests | The cache lines that a lookup visits, and growth among colliding identifiers. |
| src/encoding.tests | The bytes of a single piece. |
| test/scale.stet | Awkward shapes at a million identifiers, and a random history of that size against a plain replay. |
| test/groups.stet, test/refusals.stet, test/reopening.stet | The time that groups, repeated refusals and opening take. |

The tests share tests/helpers/, where plain.tests has the second plain version. test/helpers.stet makes tables for both the tests and the scripts.

## Measurements
bench/load.stet loads 10 million identifiers and 3 million merges, and then serves 100 million references over 100 days of curating. On one core of a shared Xeon, the table's calls take 4.7 s, and it holds about 640 MB. To run it: `stet build bench/load.stet -o tmp/load && tmp/load`.

| Part | Time |
|-|-:|
| Loading | 1.8 s |
| 50 million references by `resolve_all` | 0.85 s |
| 50 million by `resolve` and `peek` | 1.25 s |
| The days' additions, merges and declarations | 0.3 s |
| Listing 200,000 works | 0.15 s |
| 20,000 single undos, and 10 batches of 5,000 | 0.35 s |

bench/main.stet times each call alone, with 10 million identifiers, 5 million merges in works of up to eight, and references in random order.

| Call | Time for each |
|-|-:|
| `resolve_all` | 15 ns |
| `resolve` | 30 ns |
| For comparison, `get` on a Map of finished answers | 75 ns |
| `add`, with growth | 75 ns |
| `merge` | 240 ns |
| `undo` | 1,100 ns |

test/refusals.stet makes 200,000 refusals of two works that have 100,000 declarations between them, in about 35 ms. test/groups.stet compares `merge_all` with its single merges.

test/reopening.stet gives README.md's times for saving and opening. The most awkward histories that we tried at that size opened in 2.3 s. 5,000 single undos in one work take 1.6 s, and their 5,000 updates open in 2 ms.
