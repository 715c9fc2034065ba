# Notes

## Rules that must always hold
1. Multiplying by the packed table gives exactly what plain multiplication by the pruned table gives, with my inputs in my own column order.
2. Every group of four keeps two of my weights unchanged, and no weight that it discards is larger in magnitude than one that it keeps.
3. Columns are swapped only if that reduces the total magnitude lost, so reordering never loses more in all.
4. The report hides nothing: what was kept plus what it says was discarded is my table.
5. What I load is exactly the table that I saved, with its column order.
6. A version 2 table with one changed byte never loads.
7. Bytes saved in version 1 still load as the same table.
8. A calibrated classifier never changes more of my samples' decisions than plain pruning does, with any allowance.
9. Its table is exactly what plain pruning gives when limited to the swaps used.
10. A saved classifier loads back exactly, biases included. It never loads with one changed byte, or with bytes missing or added, and never as a bare table.
11. An allowance never costs me more changed samples than I allowed, counted from the usual winner's.
12. An allowance never makes the saved classifier larger.
13. With no allowance, I get the usual winner and its six-line report.
14. In a corrected candidate, one row's bias never costs another row its correction.
15. If my allowance was enough and the swaps stayed, the report says why.

## Other rules
- Of two weights with the same magnitude, the one that comes first in its group is kept.
- The magnitude of -128 is 128, so it beats 127.
- A table needs at least one row and one column.
- Pruning is repeatable: the same table and limit give the same result. Groups are visited in turn and each makes its best swap first, so a limit of n gives the first n swaps of the full search. Of equal swaps, a group takes the one whose other place is first, and then whose own place is.
- Two columns of the same group are never swapped, and nor are two whose swap would leave the loss as it was.
- Saved bytes are checked for their version, header and size before their checksum, and then for their order and positions. The first fault is the one that's reported, so a table that's cut short has the wrong size.
- A candidate whose corrections all come to zero, even for lack of room, still counts as corrected, so it wins a tie with plain pruning.
- Only the corrected bias stops at the ends of 32 bits. The correction itself may be larger.
- No number in a printed report has a thousands separator. "1 column swap" is singular.
- A comparison lists the changed inputs in rising order, and an input that's given twice counts twice.
