# Notes

## Rules that must always hold
1. Multiplying by the packed table gives exactly what plain multiplication by the pruned table gives, with my inputs in my own column order.
2. Every group of four keeps two of my weights unchanged, and no weight that it discards is larger in magnitude than one that it keeps.
3. Columns are swapped only if that reduces the total magnitude lost, so reordering never loses more in all.
4. The report hides nothing: what was kept plus what it says was discarded is my table.
5. What I load is exactly the table or classifier that I saved, with its column order and any biases. In version 2, it never loads with one changed byte, or with bytes missing or added. A classifier never loads as a bare table.
6. Bytes saved in version 1 load as the same table.
7. A calibrated classifier never changes more of my samples' decisions than plain pruning does, with any allowance. Its table is exactly what plain pruning gives when limited to the swaps used.
8. In a corrected candidate, one row's bias never costs another row its correction.
9. An allowance never costs me more changed samples than I allowed, counted from the usual winner's, and never makes the saved classifier larger. If it was enough and the swaps stayed, the report says why.

## Other rules
- The magnitude of -128 is 128, so it beats 127.
- Pruning is repeatable: the same table and limit give the same result. Groups are visited in turn and each makes its best swap first. Of equal swaps, a group takes the one whose other place is first, and then whose own place is.
- Saved bytes are checked for their version, header and size before their checksum, and then for their order and positions. The first fault is the one that's reported, so a table that's cut short has the wrong size. `Packed.from_bytes` refuses a classifier as soon as it has read the header.
- If several sizes are wrong at once, having no samples is reported first, then the count of biases, then an input's size, and then the output's.
- A candidate whose corrections all come to zero, even for lack of room, still counts as corrected, so it wins a tie with plain pruning.
- Only the corrected bias stops at the ends of 32 bits. The correction itself may be larger.
- No number in a printed report has a thousands separator. "1 column swap" is singular.
- A comparison lists the changed inputs in rising order, and an input that's given twice counts twice.
