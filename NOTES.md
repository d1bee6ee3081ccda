# Notes

## Open questions about the spec
None.

## Rules that must always hold
1. Each edition reads exactly as it did before: the same links, followed from its root, lead to the
   same types, marks and data.
2. The base never points into an edition.
3. A writable or identity-sensitive object is never merged with another, never split in two, and
   never put in the base.
4. Every link that's written lands on the start of an object of the right type.
5. A new base has each object that enough editions use, and each object of a type that `--share`
   names, with all that it leads to. Equal objects, even on cycles, are stored there just once, and
   in none of the editions. Only rules 2 and 3 hold one back, and what no root leads to is dropped.
6. An edition made for a kept base holds just what its root leads to and the base has no equal of,
   once each, however many inputs use it. Its bytes depend only on its original and the base. So an
   unchanged original gives the very edition that shipped, even if the base was made with `--share`.
7. The same images, in the same order, always give the same bytes. The order of the types that
   `--share` names, or naming one twice, changes none.
8. A damaged image, or an edition with the wrong base, is refused and never misread, within the
   limits that README.md gives.
9. What has shipped goes on working. No run, whether it succeeds or fails, removes or changes a file
   that it was given to read, or a base or an edition that it finds at its output. A kept base is
   saved without a byte changed.
10. A run that fails or is killed leaves no half-written set of images.
11. An empty output folder never changes its owner or its group.

## Other rules
### What's shared
- Equal objects inside one edition are merged too, so only a marked object's address means anything.
- Several uses in one edition count as one toward `--min-editions`, and unreachable objects count as
  none. With fewer editions than that number, the base has just the types and what `--share` adds.
- What a held-back object of a named type leads to still goes in the base, unless that's held back
  too. An unreachable object of a named type takes nothing there.
- With `--keep`, an input that's an edition is copied even if another tool gave it unreachable
  objects, second copies, or copies of the base's objects. Only a link that its root leads to counts
  as a use of the base.
- A null link is allowed in any slot, and as the root.
- One run takes fewer than 2^32 - 2 objects in all, counting a kept base's, and fails if a new base
  would reach 4 GiB. The total that `--keep` prints for a new base ignores that limit.

### Names and leftovers
- An input's file name can't be base.img, have a control character, or be that of a leftover, such
  as .partial-tree-of-out. No two can have the same file name. All of these exit with 2. A kept base
  may have any name but that of a leftover file.
- A killed `build` may leave a file named .IMAGE.HASH.saving~, which the next save of that image
  removes. `factor` exits with 2 for an input or a kept base that's such a file, as it does for one
  in a leftover folder. `build` does for a source that's such a file, but accepts one in such a
  folder. What counts is where the path really leads, so a hard link from outside is accepted.

### Outputs
- An empty output folder is swapped, not filled, so `--out` can't be `.` or a link.
- A saved folder is taken to get the user as its owner, and the user's group, or its parent's if
  that is set-group-ID or on a Mac. A disk that assigns them in another way, such as one mounted
  with `grpid`, can be misjudged. A folder that differs, and can't be listed, is refused as if it
  were empty.
- `build` knows a base or an edition at `--out` by `OBME` and the kind at byte 10, whatever the
  version says. A file that it can't read might be one, so it's left, with exit code 3. A pipe or a
  device isn't read.
- `factor` prints its table after saving. If that can't be printed it exits with 3, and the complete
  folder stays. What `--share` held back is said just before the table, and a failure to say it
  doesn't change the exit code. Those lines are in the byte order of the names, each name once.

### Which fault is reported first
- `factor` checks the inputs' names, and then looks for leftovers, before it reads any file. So an
  input named base.img exits with 2 even if it's a base.
- A kept base is read and opened before the inputs are. It's searched for equal objects after them,
  whether or not any input uses those objects.
- The inputs are read side by side. If several can't be read or opened, any one of those may be the
  one that's reported, with its exit code.
- The names given to `--share` are looked at once the inputs have been found good, and to have the
  same types. Any that the inputs don't declare exit with 2, and the message has them all, sorted.
- The output is looked at last. `build` also reports a mistake in its source before it says that the
  source is a leftover.
