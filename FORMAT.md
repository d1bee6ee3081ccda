# The image format
Numbers are little-endian, and everything starts at a multiple of four bytes, so an image can be used
where it lies in flash or memory. An image is smaller than 4 GiB.

An image is a header, a type table, and then objects, end to end. It's one of three kinds:
- A **whole** image stands alone. These are what gets factored.
- A **base** holds the types and the objects that editions share. Its root is null, and none of its
  objects is marked.
- An **edition** holds the rest of one whole image. Its own type table is empty.

## The header
| At | Bytes | Holds |
|-|-|-|
| 0 | 4 | `OBME` |
| 4 | 4 | the CRC-32 (as in zip) of everything after it |
| 8 | 2 | the format's version, 1 |
| 10 | 2 | the kind: 0 for whole, 1 for a base, 2 for an edition |
| 12 | 4 | the image's size |
| 16 | 4 | the root: a link to an object of any type |
| 20 | 4 | in an edition, its base's CRC-32; in a base, its fingerprint; in a whole image, 0 |
| 24 | 4 | where the type table ends and the objects start |

A base's fingerprint is the XXH32, with a seed of 0, of everything after it. It may be 0 instead, for
none, but `factor` always writes it. Without it, two bases have the same CRC-32 if they differ only
in records that end in a CRC-32 of their own. A reader that matches an edition to its base only has
to compare the edition's word at 20 with the base's at 4.

## Objects
| Bytes | Holds |
|-|-|
| 4 | bit 0: writable; bit 1: identity-sensitive; bits 2 to 11: the type; bits 12 to 31: how many links |
| 4 | the size of the data |
| 4 for each link | the links, one for each of the type's slots |
| the rest | the data, padded with zeros to a multiple of four |

## Links
A link is 0, for null, or the offset of an object from the start of its image, plus 1 if that image
is the base. The bit means the same wherever the link is stored, so it's set in all of the base's own
links and in none of a whole image's. A reader needs no table and no fix-ups:

    const uint8_t *images[2] = { edition, base };
    const uint8_t *object = link ? images[link & 1] + (link & ~1u) : NULL;

## Types
The type table is a 32-bit count, of at most 1,024, and then each type. Types are numbered from 0.

| Bytes | Holds |
|-|-|
| 4 | the size of the type's name |
| 4 | how many slots it has |
| 4 | 1 if it's a list, whose last slot repeats any number of times (even none), or else 0 |
| 4 for each slot | the number of the type that the slot's link leads to, or 0xFFFFFFFF for any type |
| the rest | the name, padded with zeros to a multiple of four |

A name is made of ASCII letters, digits and `_`, and no two types have the same one.

## The text form
`build` reads this form, and `show` prints it. A source is UTF-8 text. Each line is one of these, in
any order:

    # A comment has a line to itself.
    type text
    type item text *
    type menu text item...
    root main
    main = menu title jog
    title = text "Main\x00"
    jog = item title -
    writable identity last_used = item - jog "\x01"

- `type NAME SLOT…` declares a type. A slot is a type's name, or `*` for any type, and `...` after
  the last one makes a list. Types are numbered in the order of their lines.
- `root NAME` names the root. There's exactly one such line.
- `[writable] [identity] NAME = TYPE LINK… ["DATA"]` is an object. Its name isn't stored.
- A link or the root is an object's name, or `-` for null.
- Data is taken byte for byte, apart from `\\`, `\"`, `\n`, `\t` and `\xHH`. Bytes that aren't UTF-8
  have to be written as `\xHH`, so a Latin-1 `ü` is `\xFC`.
