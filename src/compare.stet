// Checks that an edition, with its base, reads exactly as a whole image does. This shares nothing
// with the code that factors images, so it can judge that code's output.
//
// A walk from both roots proposes a counterpart for each object of the original, and then a plain
// pass over the objects decides whether those pairs agree.
import ./image { Image }
import ./layout { Link, null }

// A Size here is an offset in the original.
pub type Difference =
  | types
  | root
  | contents(Size)
  | link(Size, position: Size)
  | merged(Size, Size)

Difference is Shown {
  fn text(self) -> Text {
    match self {
      :types => "the types are different"
      :root => "only one of them has a root"
      :contents(at) => "the original's object at {at} has other contents"
      :link(at, position) => "link {position} of the original's object at {at} leads elsewhere"
      :merged(first, second) => "the original's marked objects at {first} and {second} are merged"
    }
  }
}

// For each object of the original, by its cell, a link in the edition. That's null for an object
// that the root doesn't lead to.
type Counterparts { links: List<Link> }

pub fn check_same(original: Image, edition: Image, base: Image) fails Difference {
  require original.kind == :whole

  if original.types != base.types { fail :types }
  counterparts = pair_up(original, edition, base)
  if not counterparts.agree(original.root(), edition.root()) { fail :root }
  check_objects(original, edition, base, counterparts)
  check_marked_stay_apart(original, counterparts)
}

fn Counterparts.of(self, original: Link) -> Link { @links[layout.cell_of(original)] }

fn Counterparts.agree(self, original: Link, factored: Link) -> Bool {
  if original == null { factored == null } else { factored != null and @of(original) == factored }
}

// Follows the same links in both, and pairs each object with the first that it's found opposite.
fn pair_up(original: Image, edition: Image, base: Image) -> Counterparts {
  var links = List.filled(original.cell_count(), null), pending = List<Link>()
  if original.root() != null {
    links[layout.cell_of(original.root())] = edition.root()
    pending.push(original.root())
  }

  while pending.pop() is some(at) {
    object = original.object(at)
    counterpart = edition.follow(links[layout.cell_of(at)], base) else continue
    if counterpart.link_count() != object.link_count() { continue }
    for position in reverse 0..object.link_count() {
      (target, opposite) = (object.link(position), counterpart.link(position))
      if target != null and opposite != null and links[layout.cell_of(target)] == null {
        links[layout.cell_of(target)] = opposite
        pending.push(target)
      }
    }
  }

  Counterparts { links }
}

fn check_objects(original: Image, edition: Image, base: Image, counterparts: Counterparts)
    fails Difference {
  for at in original.starts {
    if counterparts.of(at) == null { continue }
    object = original.object(at)
    counterpart = edition.follow(counterparts.of(at), base) else fail :contents(at)
    if not object.has_contents_of(counterpart) { fail :contents(at) }
    for position in 0..object.link_count() {
      if not counterparts.agree(object.link(position), counterpart.link(position)) {
        fail :link(at, position)
      }
    }
  }
}

fn check_marked_stay_apart(original: Image, counterparts: Counterparts) fails Difference {
  var owners = Map<Link, u32>()
  for at in original.starts {
    link = counterparts.of(at)
    if link == null or not original.object(at).is_marked() { continue }
    if owners.get(link) is some(earlier) { fail :merged(earlier, at) }
    owners[link] = at
  }
}
