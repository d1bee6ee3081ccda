// Checks that an edition, with its base, reads exactly as a whole image does. This shares nothing
// with the code that factors images, so it can judge that code's output.
//
// A walk from both roots proposes a counterpart for each object of the original, and then a plain
// pass over the objects decides whether those pairs agree.
import ./format
import ./image { Image }
import ./layout { Link, null }
import ./rules

// A Size here is an offset in the original.
pub type Difference =
  | types
  | root
  | contents(Size)
  | link(Size, position: Size)
  | merged(Size, Size)

Difference is Shown {
  fn text(self) -> Text {
    match self {
      :types => "the types are different"
      :root => "only one of them has a root"
      :contents(at) => "the original's object at {at} has other contents"
      :link(at, position) => "link {position} of the original's object at {at} leads elsewhere"
      :merged(first, second) => "the original's marked objects at {first} and {second} are merged"
    }
  }
}

// For each object of the original, by its cell, a link in the edition. That's null for an object
// that the root doesn't lead to.
type Counterparts { links: List<Link> }

pub fn check_same(original: Image, edition: Image, base: Image) fails Difference {
  require original.kind == :whole
  proved require rules.is_sound(original, original)
  claim never panics
  claim if succeeds { rules.reads_the_same(original, edition, base) }

  if original.types != base.types { fail :types }
  counterparts = pair_up(original, edition, base)
  if not counterparts.agree(original.root(), edition.root()) { fail :root }
  check_objects(original, edition, base, counterparts)
  check_marked_stay_apart(original, counterparts)
  proof agreeing_pairs_read_the_same(original, edition, base, counterparts.links)
}

fn Counterparts.of(self, original: Link) -> Link { @links[layout.cell_of(original)] }

fn Counterparts.agree(self, original: Link, factored: Link) -> Bool {
  if original == null { factored == null } else { factored != null and @of(original) == factored }
}

// Follows the same links in both, and pairs each object with the first that it's found opposite.
fn pair_up(original: Image, edition: Image, base: Image) -> Counterparts {
  proved require original.kind == :whole and rules.is_sound(original, original)
  claim never panics
  claim result.links.size == original.cell_count()

  var links = List.filled(original.cell_count(), null), pending = List<Link>()
  if original.root() != null {
    links[layout.cell_of(original.root())] = edition.root()
    pending.push(original.root())
  }

  while pending.pop() is some(at) {
    invariant every waiting in pending { rules.is_start(original, waiting) }

    object = original.object(at)
    counterpart = edition.follow(links[layout.cell_of(at)], base) else continue
    if counterpart.link_count() != object.link_count() { continue }
    for position in reverse 0..object.link_count() {
      (target, opposite) = (object.link(position), counterpart.link(position))
      proof links_stay_inside(original, at, position)
      if target != null and opposite != null and links[layout.cell_of(target)] == null {
        links[layout.cell_of(target)] = opposite
        pending.push(target)
      }
    }
  }

  Counterparts { links }
}

fn check_objects(original: Image, edition: Image, base: Image, counterparts: Counterparts)
    fails Difference {
  proved require original.kind == :whole and rules.is_sound(original, original)
  proved require counterparts.links.size == original.cell_count()
  claim never panics
  claim if succeeds { all_pairs_agree(original, edition, base, counterparts.links) }

  for at in original.starts {
    if counterparts.of(at) != null { check_pair(original, edition, base, counterparts, at) }
  }
}

inline fn check_pair(
  original: Image,
  edition: Image,
  base: Image,
  counterparts: Counterparts,
  at: u32,
) fails Difference {
  proved require original.kind == :whole and rules.is_sound(original, original)
  proved require rules.is_start(original, at)
  claim if succeeds { pair_agrees(original, edition, base, counterparts.links, at) }

  object = original.object(at)
  counterpart = edition.follow(counterparts.of(at), base) else fail :contents(at)
  if not object.has_contents_of(counterpart) { fail :contents(at) }
  for position in 0..object.link_count() {
    proof links_stay_inside(original, at, position)
    if not counterparts.agree(object.link(position), counterpart.link(position)) {
      fail :link(at, position)
    }
  }
}

fn check_marked_stay_apart(original: Image, counterparts: Counterparts) fails Difference {
  claim if succeeds { marked_are_apart(original, counterparts.links) }

  var owners = Map<Link, u32>()
  for index, at in original.starts {
    invariant every earlier in original.starts[..index] {
      if is_marked_pair(original, counterparts.links, earlier) {
        owners.get(counterparts.of(earlier)) == earlier
      }
    }

    link = counterparts.of(at)
    if link == null or not original.object(at).is_marked() { continue }
    if owners.get(link) is some(earlier) { fail :merged(earlier, at) }
    owners[link] = at
  }
}

// Why following the original's links, with no further check, can't panic.
proof fn links_stay_inside(original: Image, at: Int, position: Int) {
  require original.kind == :whole and rules.is_sound(original, original)
  require rules.is_start(original, at), 0 <= position < format.link_count(original.bytes, at)

  spec target = format.link(original.bytes, at, position)
  claim target == 0 or (rules.is_start(original, target) and target + 8 <= original.bytes.size)
}

// What the checks above establish, and why it's enough.

spec fn opposite(links: [Link], at: Int) -> Int {
  if 0 <= at and at / 8 < links.size { Int(links[at / 8]) } else { 0 }
}

spec fn links_agree(links: [Link], before: Int, after: Int) -> Bool {
  if before == 0 { after == 0 } else { after != 0 and opposite(links, before) == after }
}

spec fn pair_agrees(original: Image, edition: Image, base: Image, links: [Link], at: Int) -> Bool {
  bytes = rules.holder(edition, base, opposite(links, at))
  new_at = rules.offset(opposite(links, at))
  rules.same_contents(original.bytes, at, bytes, new_at)
    and every position in 0..format.link_count(original.bytes, at) {
      links_agree(
        links,
        format.link(original.bytes, at, position),
        format.link(bytes, new_at, position),
      )
    }
}

spec fn all_pairs_agree(original: Image, edition: Image, base: Image, links: [Link]) -> Bool {
  every at in original.starts {
    opposite(links, at) == 0 or pair_agrees(original, edition, base, links, at)
  }
}

spec fn is_marked_pair(original: Image, links: [Link], at: Int) -> Bool {
  opposite(links, at) != 0 and format.marks(original.bytes, at) != 0
}

spec fn marked_are_apart(original: Image, links: [Link]) -> Bool {
  every first in original.starts {
    every second in original.starts {
      if is_marked_pair(original, links, first) and is_marked_pair(original, links, second) {
        first == second or opposite(links, first) != opposite(links, second)
      }
    }
  }
}

spec fn is_faithful(original: Image, edition: Image, base: Image, links: [Link]) -> Bool {
  original.kind == :whole
    and rules.is_sound(original, original)
    and links_agree(links, rules.root(original), rules.root(edition))
    and all_pairs_agree(original, edition, base, links)
}

// By induction on the path, a reader of the edition always holds the counterpart of what a reader
// of the original holds.
proof fn path_stays_paired(
  original: Image,
  edition: Image,
  base: Image,
  links: [Link],
  path: [Int],
) {
  require is_faithful(original, edition, base, links)

  spec before = rules.reach(original, original, path)
  claim links_agree(links, before, rules.reach(edition, base, path))
  claim before == 0 or (before % 2 == 0 and rules.is_start(original, before))
  claim rules.path_reads_the_same(original, edition, base, path)

  if path.size > 0 {
    path_stays_paired(original, edition, base, links, path[..path.size - 1])
  }
}

proof fn agreeing_pairs_read_the_same(original: Image, edition: Image, base: Image, links: [Link]) {
  require is_faithful(original, edition, base, links), marked_are_apart(original, links)
  require original.types == base.types
  claim rules.reads_the_same(original, edition, base)

  prove every path: [Int] { rules.path_reads_the_same(original, edition, base, path) } by {
    path_stays_paired(original, edition, base, links, path)
  }

  prove every path: [Int], other: [Int] {
    rules.paths_keep_identity(original, edition, base, path, other)
  } by {
    path_stays_paired(original, edition, base, links, path)
    path_stays_paired(original, edition, base, links, other)
  }
}
