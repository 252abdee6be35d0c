# The format of saves and updates
This page gives the bytes that `save` and `update` return. A caller doesn't need it to store or open them.

Saves and updates have the same fields, and a save lists the changes that make its table from an empty one. Every number is unsigned and little-endian.

| Bytes | What |
|-|-|
| 8 | The signature: `RDIRSAVE` or `RDIRUPDT`, in ASCII. |
| 4 | The version, which is 1 in a save and 2 in an update. Updates of version 1 still open, and new ones can follow them. |
| 8 | The fingerprint of what the table held before these changes. In a save it's 0. |
| 4 × 8 | How many items each of the next four lists has. |
| 8 each | The identifiers that were added, in ascending order. |
| 16 each | The merges, oldest first, each as the `duplicate` and `into` that the curator named. Their numbers carry on from the pieces before, and undone ones are included. |
| 4 each | The numbers of the merges that were undone, from this piece or an earlier one, in ascending order. |
| 16 each | The declarations, each as its lower and then its higher identifier, in ascending order. |
| 8 | Only in version 2: how many changes the table held before these, modulo 2^64. Each item of the four lists counts as one, in the save and every update since. |
| 8 | The checksum: the CRC-64/XZ of all the bytes before it. |

No addition, undo or declaration is listed twice, even in different pieces. Later versions will keep the signature, the version and the checksum where they are, so that an earlier release can tell a later version from damage.

A fingerprint is a sum, modulo 2^64, with a term for each thing that a table holds. A term starts at 0, and for each of its words in turn becomes `mix(term ^ word)`, where `mix` is SplitMix64's output function. The words are `1, id` for an identifier, `2, number, duplicate, into` for a merge, `3, number` for an undo and `4, lower, higher` for a declaration.
