# Size and speed
## Memory
A group takes 20 bits in place of 32. In memory, a row takes eight bytes for each 16 columns, four for each 32 and four for each 1,024, with each count rounded up, and a table takes up to 60 more. Up to 1,024 columns, the column order takes at most a byte and a half for each, with their number rounded up to a power of two and at least 64. Above that it takes two bytes for each, and more above 65,536. So **a table with only a few rows or columns may not shrink in memory**, and one with up to 24 columns never does. Compare `size_in_bytes()`, and try `max_swaps: 0`, which needs no order.

## Saved size
**Saved, a table with at least 4 rows and from 64 to 2,048 columns is always smaller than the dense one.** A saved table takes 26 bytes, 20 bits for each group of each row, and for each column of a reordered table the bits of the highest column's number. Each row and the order are rounded up to whole bytes. So 4 by 1,024 takes at most 3,866 bytes, and no table takes more than four over what it took in version 1.

## Timings
These are from bench/main.stet, on one core of a shared Xeon with AVX-512. Times vary by up to half between runs. "Dense" is `Table.multiply`, a plain loop that the compiler vectorizes.

| Rows by columns | Packed size | Lost without swaps | Lost with them | `prune` | `multiply` | Against dense |
|-|-|-|-|-|-|-|
| 4 by 32 | 163% | 21.4% | 12.5% | 0.03 ms | 38 ns | the same |
| 16 by 64 | 75% | 23.1% | 16.6% | 0.05 ms | 42 ns | 3.7x faster |
| 64 by 256 | 66% | 21.6% | 17.6% | 0.56 ms | 0.15 µs | 7.5x faster |
| 256 by 1,024 | 63% | 20.9% | 17.9% | 20 ms | 2.1 µs | 6.9x faster |
| 1,024 by 4,096 | 63% | 20.8% | 18.3% | 2.3 s | 80 µs | 3.2x faster |

**Above 1,024 columns, a reordered table with few rows can multiply more slowly than the dense one,** since its inputs are then fetched one at a time. At 4 by 2,048, it took 789 ns, against 267 ns dense and 256 ns with `max_swaps: 0`. It was ahead again by 16 rows.

bench/fleet.stet prunes, saves and loads 400 tables, and multiplies each by 10,000 inputs. It takes 1.6 to 2.4 s there, and under 1 MB of memory.

bench/classifier.stet times a classifier. At 128 by 1,024, `scores` and `decide` take within 5% of the time of `multiply`, and calibrating on 2,000 samples takes about 0.1 s. A table with only 32 or 64 columns has less work to hide them behind, and can take up to twice as long as `multiply`. Calibrating searches once, and then runs every sample through the dense table twice and through up to ten candidates. An allowance runs no sample again, and prunes the table once more if it gives up the swaps.

Without AVX-512, the four larger tables multiply two to three times as fast as dense ones. That still uses the VNNI dot-product instruction, so expect less on a processor that lacks it. On an x86 processor without AVX2, the shuffles run a byte at a time.

## The search
The search's time grows with the rows times the square of the columns. `max_swaps` saves time only if the search reaches it, since finding that no swap helps means trying them all. With a limit of 1, a random table of 16 by 400,000 takes 0.05 s, but one that's already pruned, or has only 1s and -1s, takes a minute. Only `max_swaps: 0` is always quick.

The search ends where no single swap helps, which needn't be the best of all orders. Pruning `to_table()` again usually loses about 1% more, though an order that loses nothing exists.
