# Notes

## Open questions about the spec
- **What is an image?** The spec gives no format, so this project defines one (FORMAT.md), and a text
  form to build images from. A pendant with a format of its own would need a converter.
- **How widely used is "widely used"?** By two editions or more, which makes the files smallest in
  total. `--min-editions` raises that, for a pendant that carries the base and only one edition.
- **May a marked object be shared if every edition has one like it?** No: "never merged" is taken to
  hold between editions as well as within one. So whatever leads to it stays out of the base too.

## Rules that must always hold
1. Each edition reads exactly as it did before: the same links, followed from its root, lead to the
   same types, marks and data.
2. The base never points into an edition.
3. A writable or identity-sensitive object is never merged with another, never split in two, and
   never put in the base.
4. Every link that's written lands on the start of an object of the right type.
5. Equal objects are found even when they're on cycles, and each one that enough editions use is
   stored just once, in the base.
6. A damaged image, or an edition with the wrong base, is refused and never misread.
7. A run that fails or is killed leaves no half-written set of images, and harms no input.

## Other rules
