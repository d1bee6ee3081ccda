# Notes

## Open questions about the spec
None.

## Rules that must always hold
1. Each edition reads exactly as it did before: the same links, followed from its root, lead to the
   same types, marks and data.
2. The base never points into an edition.
3. A writable or identity-sensitive object is never merged with another, never split in two, and
   never put in the base.
4. Every link that's written lands on the start of an object of the right type.
5. Equal objects are found even when they're on cycles. In a new base, each one that enough editions
   use, or that `--share` puts there, is stored just once, and in none of the editions.
6. A damaged image, or an edition with the wrong base, is refused and never misread, within the
   CRC-32's limit (below).
7. A run that fails or is killed leaves no half-written set of images. No run, whether it succeeds
   or fails, removes or changes a file that it was given to read.
8. A kept base never changes by a byte, so every edition that shipped with it still works.
9. An edition made for a kept base holds nothing that the base has an equal of. It holds everything
   else that its root leads to, once, however many inputs use it.
10. That edition's bytes depend only on its original and the base, never on the other inputs or
    their order. An unchanged original gives the very edition that shipped, even if the base was
    made with `--share`.
11. Every object of a type that `--share` names goes in the base, with all that it leads to, however
    few editions use it. Only rules 2 and 3 hold one back, and what no root leads to is dropped.
12. The order of the named types, or naming one twice, changes no byte of the output.
13. No command replaces a base or an edition that it finds at its output.
14. An empty output folder never changes its owner or its group.

## Other rules
- The format is our own (FORMAT.md), and there's no second version of it.
- "Widely used" means by two editions or more, unless `--min-editions` raises that.
- A marked object is never shared, even if every edition has one like it. Nor is what leads to it.
- Damage and the wrong base are told by a CRC-32, which has a limit. Any forgery gets past it, and
  about one random accident in 4 billion. So does every swap of a record that ends in its own CRC-32
  for another of the same size, as after half an update. A base's fingerprint catches that swap, but
  whole images and editions have none.
- A base with no fingerprint opens, and `--keep` gives it none. Two of those can be mistaken for
  each other by such a swap.
- `verify` may refuse an edition that has two copies of an unmarked object, though it reads the
  same. `factor` never makes one.
- An empty output folder is swapped, not filled. So `--out` can't be `.` or a link.
- A saved folder is taken to get the user as its owner, and the user's group, or its parent's if
  that is set-group-ID or on a Mac. A disk that assigns them in another way, such as one mounted
  with `grpid`, can be misjudged. The empty folder is compared once the inputs have been found good.
  A folder that differs, and can't be listed, is refused as if it were empty.
- A null link is allowed in any slot, and as the root.
- Equal objects inside one edition are merged too, so only a marked object's address means anything.
- Several uses in one edition count as one toward `--min-editions`, and unreachable objects count as
  none. With fewer editions than that number, the base has just the types and what `--share` adds.
- An object that's held back from `--share` still passes it on: what it leads to goes in the base,
  unless that's held back too. An unreachable object of a named type passes nothing on.
- Names given to `--share` that the inputs don't declare exit with 2, and the message has them all,
  sorted. They're looked at only once the inputs have been found good, and to have the same types.
- The same images, in the same order, always give the same bytes.
- An input's file name can't be base.img, have a control character, or be that of an unfinished
  save, such as .partial-tree-of-out. No two can have the same file name. All of these exit with 2,
  before any file is read, so an input named base.img does even if it's a base. A kept base may have
  any name but that of a killed `build`'s file (below).
- `factor` prints its table after saving. If that can't be printed it exits with 3, and the complete
  folder stays. What `--share` held back is said just before the table, and a failure to say it
  doesn't change the exit code. Those lines are in the byte order of the names, each name once.
- `build` replaces the file that `--out` names, unless that's the source, a base or an edition. It
  knows those two by `OBME` and the kind at byte 10, whatever the version and the rest say. A file
  that it can't read might be one, so it's left, with exit code 3. A pipe or a device isn't read.
- A killed `factor` may leave a folder named .partial-tree-of-FOLDER, and a killed `build` a file
  named .IMAGE.HASH.saving~. The next save to the same place removes it.
- `factor` exits with 2 for an input or a kept base that's in any such folder, or is such a file,
  before it reads any. What counts is where the path really leads. A hard link from outside is safe,
  and is accepted.
- `build` exits with 2 for a good source that's such a file. It accepts one in such a folder.
- One run takes fewer than 2^32 - 2 objects in all, counting a kept base's, and fails if a new base
  would reach 4 GiB. The total that `--keep` prints for a new base ignores that limit.
- With `--keep`, an input that's an edition only has to open with the base. It's copied even if
  another tool gave it unreachable objects, second copies, or copies of the base's objects. Only a
  link that its root leads to counts as a use of the base.
- With `--keep`, the base is read and opened before the inputs are. It's searched for equal objects
  after them, whether or not any input uses those objects.
