# Reviews
Of the gaps below, 1, 2, 5 and 11 are still open. The others have since been closed.

## 2027-01-09, at 83d09b2: no bug found

### What I tried, with the built program
- 6,245 random families against a separate model, with cycles, marks, nulls, `--min-editions`,
  `--share` and then `--keep`. I compared each object's place, the shipped bytes and both figures.
  Images with flipped bits and a mended checksum caused no panic.
- Hard shapes of up to a million objects an edition: Fibonacci rings, links to a parent, random
  cycles and marked chains. Also 5,000 editions, and 1,024 types. None took over 9 s.
- An image of the largest size, shared whole (35 s), and its base then kept and linked to at its last
  offset. One more object for that base was refused.
- Odd file names, links, pipes, an image as another's data, and files cut short or overwritten while
  being read. 60 kills, three runs racing for one folder, a file put in that folder during a run, and
  a limit on file size. None left half a set or lost a file.
- The text form with CR LF, a byte-order mark, keywords as names, and every code point as data.

### Known gaps that could hurt, for the owner to decide
NOTES.md allows each of these, so none counts as a bug. I saw them all. The worst is first.
1. **A half-updated edition or whole image is misread.** Give an object the data `0250` and then the
   CRC-32 of those four bytes. In the file, replace those eight bytes with `2000` and its CRC-32.
   `show` prints 2000 and exits with 0, and `factor --keep` copies such an edition into the next
   release. `verify` against the original catches it. Should these images have a fingerprint too?
2. **A base with no fingerprint can be taken for another.** Make two that differ just in that record.
   An edition made for the first by `--keep` opens with the second, and reads 2000 for 0250, with no
   warning. Bases that `factor` makes today are told apart. Should `--keep` warn of an old one?
3. **`--share` can share nothing, and not say so.** With `a = icon s "pixels"` as the root and
   `writable s = state`, `--share icon` exits with 0 and an empty base. Only the table shows it, and
   once that base has shipped, every later language brings its own icons. The rules do forbid
   sharing them. Should it say how many objects it held back? This is NOTES.md's open question.
4. **An empty output folder changes its group.** One with mode 2750 and another group came back as
   750, with the user's own group. So its readers lose access, and another group gains it.
5. **`verify` gives a false reason for a second copy.** If the original links twice to one unmarked
   object, and another tool's edition has two copies of it, `verify` says "it doesn't read as" the
   original does, though it does.
6. **A killed run's leftovers are removed even if they're inputs.** `--keep` with the base.img from
   inside .partial-tree-of-out, and `-o out`, succeeds and deletes that file. Its copy is in out.

## 2027-01-09, at 94fd551: no bug found
The code is the same as in the review above, so I looked where that one didn't.

### What I tried, with the built program
- `--keep` on 2,400 random families as another tool might write them: objects in any order, no
  fingerprint, unreachable objects, second copies, and copies of the base's objects. I checked the
  editions and both figures against a separate model, and that a base with equal objects is refused.
  Each new edition, listed and rebuilt, gave the same bytes again.
- 1,870 runs of `factor` with a fault at one call to the system: an error or a kill, at each file
  call in turn, into a new folder and an empty one. Each left the whole set or none, none claimed a
  false success, and the next run always worked. If the last sync fails, it exits with 3 and the
  whole folder stays.
- Sizes: 80 million objects in chains and rings (22 s at most), totals above 4 GiB, a 4.6 GB listing
  built back to the same image, and 3,000 small inputs for a base of a million objects (1 s).
- A torus, a de Bruijn graph, a complete graph, the widest list with links back to it, and half a
  million marked objects. `--share` took at most 1.5 times as long as a run without it.
- Odd and huge option values, paths with `..` through a link, other spellings of `build`'s source,
  names of 255 bytes or that aren't UTF-8, closed and non-blocking output, few file handles, one
  core, and a link in place of a killed run's leftovers.

### More gaps for the owner to decide
I saw each of these, and count none as a bug. The worst is first.

7. **Gap 6 can lose the input outright.** Kill a run, give the base.img in its leftovers to `--keep`
   with the same `-o out`, and let the disk be full. It exits with 3, the input is gone, and there's
   no copy. NOTES.md says that the next run removes leftovers, but its rule 7 says that a failed run
   harms no input. One of the two has to give. The killed run's originals can make that base again.
8. **`build` replaces a shipped base without a word.** `build en.txt -o v1/base.img` exits with 0, and
   the base that v1's editions need is gone. NOTES.md allows it. Should it refuse to replace a base?
9. **An empty output folder is refused if another user owns it,** even for root, as after `mkdir out`
   and then `sudo`. It exits with 3 and says "out: it already exists", just as for a full folder.
   Nothing is harmed, but README.md asks only for "new or empty", and nothing gives the real reason.
10. **An option given twice takes its last value, with no warning.** `--keep a/base.img --keep
    b/base.img` makes editions for b alone. It's the same for `-o`, `-m` and `-b`.
11. **A source has to be UTF-8, which FORMAT.md doesn't say.** It has data "taken byte for byte", but
    a Latin-1 `ü` in a string exits with 1, and the message gives no line. `\xFC` works.
