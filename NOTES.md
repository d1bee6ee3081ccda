# Notes

## Open questions about the spec
- **What is an image?** The spec gives no format, so this project defines one (FORMAT.md), and a text
  form to build images from. A pendant with a format of its own would need a converter.
- **How widely used is "widely used"?** By two editions or more, which makes the files smallest in
  total. `--min-editions` raises that, for a pendant that carries the base and only one edition.
- **May a marked object be shared if every edition has one like it?** No: "never merged" is taken to
  hold between editions as well as within one. So whatever leads to it stays out of the base too.
- **Is a CRC-32 enough to tell damage, or the wrong base?** It's taken to be, since the spec names no
  attacker. Any forgery gets past it, and about one random accident in 4 billion. So does every swap
  of a record that ends in its own CRC-32 for another of the same size, as after half an update. A
  base's fingerprint catches that, but whole images and editions have none. Closing the gap for them
  would take a second version of the format, with another checksum.
- **Should a base with no fingerprint be refused?** It opens, so that sets already in use keep working.
  But two of those can be mistaken for each other in that way, until they're factored again.
- **Will `verify` be given editions that other tools made?** It's taken not to be. It wants each of the
  original's objects to have just one counterpart, so it refuses an edition that has two copies of an
  unmarked one, though that reads the same. `factor` never makes such an edition.
- **Does `factor` have to fill an empty folder in place?** It's taken not to. It swaps a new folder in,
  so that the images appear all at once. So `--out` can't be `.` or a link, and an empty folder loses
  its group and its access list. Filling it in place would let a kill leave half a set.

## Rules that must always hold
1. Each edition reads exactly as it did before: the same links, followed from its root, lead to the
   same types, marks and data.
2. The base never points into an edition.
3. A writable or identity-sensitive object is never merged with another, never split in two, and
   never put in the base.
4. Every link that's written lands on the start of an object of the right type.
5. Equal objects are found even when they're on cycles, and each one that enough editions use is
   stored just once, in the base.
6. A damaged image, or an edition with the wrong base, is refused and never misread.
7. A run that fails or is killed leaves no half-written set of images, and harms no input.

## Other rules
- A null link is allowed in any slot, and as the root.
- Equal objects inside one edition are merged too, so only a marked object's address means anything.
- Several uses in one edition count as one toward `--min-editions`, and unreachable objects count as
  none. With fewer editions than that number, the base has the types and no objects.
- The same images, in the same order, always give the same bytes.
- An input's file name can't be base.img, have a control character, or be that of an unfinished save,
  such as .partial-tree-of-out. No two can have the same file name. All of these exit with 2.
- `factor` prints its table after saving. If that can't be printed it exits with 3, and the complete
  folder stays.
- `build` replaces the file that `--out` names, unless that's the source.
- A killed `factor` may leave a folder named .partial-tree-of-FOLDER, which the next run removes.
- One run takes fewer than 2^32 - 2 objects in all, and fails if the base would reach 4 GiB.
