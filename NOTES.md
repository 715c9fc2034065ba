# Notes

## Open questions about the spec
- **Must the smallest tables take less room too?** The spec is for small classifiers, but the layout was tuned for speed first. A reordered table of 4 by 32 takes 208 bytes in memory and 134 saved, where the dense one takes 128. Swaps are made whatever their order costs to store, so one of 4 by 64 takes 288 bytes with them and 224 without, against 256. The alternative is a tighter and slower layout for small tables.
- **Should saved bytes have a checksum?** They have none. In a table of 8 by 64, 71% of single flipped bits load as another table, with no warning. The alternative is a format version 2 with four more bytes, which older programs couldn't load.
- **How wide are the integers?** The spec says "integer weight tables" and "byte shuffles", so weights and inputs are both `i8`. Outputs are 64-bit, so that no table is too wide for an exact answer. Wider weights or inputs would need a second kernel.
- **What if the columns don't divide by four?** The last group is short. It keeps two weights like any other (or its only one), and its columns can be swapped.
- **How long are swaps tried?** Until no single swap reduces the loss, or the caller's limit is reached. That needn't be the best of all orders. Pruning `to_table()` again usually loses about 1% more, though an order that loses nothing exists.
- **Should a caller be able to limit the search's time?** `max_swaps` limits the swaps that are made, and not those that are tried, so a very wide table with no useful swap is searched in full. A limit on the swaps that are tried would be a new parameter.

## Rules that must always hold
1. Multiplying by the packed table gives exactly what plain multiplication by the pruned table gives, with my inputs in my own column order.
2. Every group of four keeps two of my weights unchanged, and no weight that it discards is larger in magnitude than one that it keeps.
3. Columns are swapped only if that reduces the total magnitude lost, so reordering never loses more in all.
4. The report hides nothing: what was kept plus what it says was discarded is my table.

## Other rules
- Of two weights with the same magnitude, the one that comes first in its group is kept.
- The magnitude of -128 is 128, so it beats 127.
- A table needs at least one row and one column.
- Pruning is repeatable: the same table and limit give the same result. Groups are visited in turn and each makes its best swap first, so a limit of n gives the first n swaps of the full search. Of equal swaps, a group takes the one whose other place is first, and then whose own place is.
- Two columns of the same group are never swapped, and nor are two whose swap would leave the loss as it was.
- Bytes saved in format version 1 have to stay loadable.
