# The image format
Numbers are little-endian, and everything starts at a multiple of four bytes, so an image can be used
where it lies in flash or memory. An image is smaller than 4 GiB.

## Types
The type table is a 32-bit count, of at most 1,024, and then each type. Types are numbered from 0.

| Bytes | Holds |
|-|-|
| 4 | the size of the type's name |
| 4 | how many slots it has |
| 4 | 1 if it's a list, whose last slot repeats any number of times (even none), or else 0 |
| 4 for each slot | the number of the type that the slot's link leads to, or 0xFFFFFFFF for any type |
| the rest | the name, padded with zeros to a multiple of four |

A name is made of ASCII letters, digits and `_`, and no two types have the same one.
