# The saved format
`to_bytes` writes version 2, which has a checksum. `from_bytes` refuses it if any one byte has changed, or if bytes are missing from its end or added there. Wider random damage slips through about once in four billion times. The checksum is against accidents, and doesn't stop a forger.

A version 2 file ends with its own CRC-32, so the CRC-32 of any whole file is 0x2144df1c. To tell two files apart, compare their bytes, or use another hash such as SHA-256.

| Bytes | What they hold |
|-|-|
| 0 to 3 | "2of4", in ASCII |
| 4 | The version, 2 |
| 5 to 12 | The count of rows, big-endian, with every bit inverted |
| 13 to 20 | The count of columns, in the same way |
| 21 | 1 if the columns are reordered, or else 0 |
| If they are | The order: the number of the column in each place, in as few bits as the highest column's number takes |
| For each row | Every group's first survivor, then every group's second, and then their positions |
| The last 4 | The CRC-32 of all the bytes before them, little-endian. It's the one that zlib and PNG use |

- Columns, places and groups count from 0. A group is four consecutive places, and the last may be short. Both counts are at least 1, and an order has each column once.
- The order's numbers follow each other with no gaps. Each begins with its lowest bit, and bytes are filled from their lowest, so 4, 1, 2, 3, 0 is 0x8c, 0x06. The last byte's spare bits are written as zeros, and ignored.
- A survivor is a byte in two's complement. Its position is its place in its group, from 0 to 3, and the first survivor's is lower than the second's.
- A group's positions take four bits, with the first survivor's in the low two. An even group has a byte's low four bits, and the next group has its high four. A row's spare bits are written as zeros, and ignored.
- In a short group, only the second survivor may stand past the last column, and then it has to be 0.

Version 1 still loads, and saving it again writes version 2. It has 1 in byte 4, its counts aren't inverted, and each number in its order is big-endian, in as few whole bytes as the highest takes. **It has no checksum, so most damage to it loads as another table.** Version 2's counts are impossible in version 1, which keeps damage to byte 4 from getting around the checksum. Any other version is refused as unknown.

**A saved classifier** is a version 2 table with two differences. It begins with "2o4c", and between its last row and its checksum it has each row's bias, as four little-endian bytes in two's complement. So it takes four more bytes for each row, and its damage is refused in the same way. `Packed.from_bytes` refuses it with `:is_a_classifier`, and a copy of this package from before classifiers says that it isn't a packed table.
