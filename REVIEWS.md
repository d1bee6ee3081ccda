# Reviews

## 2027-01-09, at 83d09b2: no bug found

### What I tried, with the built program
- 6,245 random families against a separate model, with cycles, marks, nulls, `--min-editions`,
  `--share` and then `--keep`. I compared each object's place, the shipped bytes and both figures.
  Images with flipped bits and a mended checksum caused no panic.
- Hard shapes of up to a million objects an edition: Fibonacci rings, links to a parent, random
  cycles and marked chains. Also 5,000 editions, and 1,024 types. None took over 9 s.
- An image of the largest size, shared whole (35 s), and its base then kept and linked to at its last
  offset. One more object for that base was refused.
- Odd file names, links, pipes, an image as another's data, and files cut short or overwritten while
  being read. 60 kills, three runs racing for one folder, a file put in that folder during a run, and
  a limit on file size. None left half a set or lost a file.
- The text form with CR LF, a byte-order mark, keywords as names, and every code point as data.

### Known gaps that could hurt, for the owner to decide
NOTES.md allows each of these, so none counts as a bug. I saw them all. The worst is first.
1. **A half-updated edition or whole image is misread.** Give an object the data `0250` and then the
   CRC-32 of those four bytes. In the file, replace those eight bytes with `2000` and its CRC-32.
   `show` prints 2000 and exits with 0, and `factor --keep` copies such an edition into the next
   release. `verify` against the original catches it. Should these images have a fingerprint too?
2. **A base with no fingerprint can be taken for another.** Make two that differ just in that record.
   An edition made for the first by `--keep` opens with the second, and reads 2000 for 0250, with no
   warning. Bases that `factor` makes today are told apart. Should `--keep` warn of an old one?
3. **`--share` can share nothing, and not say so.** With `a = icon s "pixels"` as the root and
   `writable s = state`, `--share icon` exits with 0 and an empty base. Only the table shows it, and
   once that base has shipped, every later language brings its own icons. The rules do forbid
   sharing them. Should it say how many objects it held back? This is NOTES.md's open question.
4. **An empty output folder changes its group.** One with mode 2750 and another group came back as
   750, with the user's own group. So its readers lose access, and another group gains it.
5. **`verify` gives a false reason for a second copy.** If the original links twice to one unmarked
   object, and another tool's edition has two copies of it, `verify` says "it doesn't read as" the
   original does, though it does.
6. **A killed run's leftovers are removed even if they're inputs.** `--keep` with the base.img from
   inside .partial-tree-of-out, and `-o out`, succeeds and deletes that file. Its copy is in out.
