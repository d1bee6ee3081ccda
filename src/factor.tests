import ./layout { Marks }
import ./model { Family }
import ./samples { sample }
import ./source

// The data of each object in the base, and then in each edition.
fn placement(editions: [Str], threshold: Threshold = 2) -> List<Text> {
  factored = factor(editions.map(objects => sample(objects)), threshold)
  ([factored.base].list() + factored.editions).map(stored => {
    stored.starts.map(at => stored.object(at).data().utf8_lossy()).join(" ")
  })
}

test "what leads to an edition's own data stays out of the base" {
  menu = `a = n item icon "menu"; item = n label icon "item"; icon = n "icon"; label = n`
  expect placement(["{menu} \"Stop\"", "{menu} \"Halt\""])
    == ["icon", "menu item Stop", "menu item Halt"]
}

test "a cycle is shared whole, or not at all" {
  ring = `a = n b "1"; b = n c "2"; c = n a d "3"; d = n`
  expect placement(["{ring} \"x\"", "{ring} \"x\"", "{ring} \"y\""])
    == ["1 2 3 x", "", "", "1 2 3 y"]
}

test "marked objects stay in their editions, and may point into the base" {
  objects = `a = n b c "top"; writable b = n d "w"; identity c = n d "i"; d = n "leaf"`
  expect placement([objects, objects]) == ["leaf", "top w i", "top w i"]
}

test "the threshold counts editions, and not uses" {
  editions = [`a = n b c "A"; b = n "x"; c = n "x"`, `a = n b "B"; b = n "x"`, `a = n "C"`]
  expect placement(editions, 2) == ["x", "A", "B", "C"]
  expect placement(editions, each(3, 4)) == ["", "A x", "B x", "C"]
  expect placement(editions[..1]) == ["", "A x"]
}

test "unreachable objects are dropped, and don't count as uses" {
  expect placement([`a = n "A"; b = n "B"; writable c = n`, `a = n "B"`]) == ["", "A", "B"]
}

test "images with nothing in them" {
  empty = source.build("root -")
  factored = factor([empty, empty], 2)
  expect factored.base.starts.is_empty() and factored.editions[1].root() == null
}

test "editions have to have the same types" {
  other = source.build("type n *...\nroot -")
  expect factor([sample("a = n"), sample("a = n"), other], 2) fails DifferentTypes { index: 2 }
}

test "a base that's too large is refused, even though each original fits" {
  editions = [`a = n "x"`, `a = n "x"`, `a = n "y"`, `a = n "y"`].map(objects => sample(objects))
  expect factor(editions, 2, max_base_size: 76).base.bytes.size == 76
  expect factor(editions, 2, max_base_size: 75) fails TooLarge {}
}

// Reads an edition against the model's nodes, without the program's own comparison. Returns where
// each node has ended up.
fn read_against(family: Family, index: Int, edition: Image, base: Image) -> Map<Int, Link> {
  var found = Map<Int, Link>(), pending = [(family.roots[index], edition.root())].list()
  while pending.pop() is some((number, link)) {
    if found.get(number) is some(earlier) {
      expect earlier == link
      continue
    }

    found[number] = link
    node = family.nodes[number]
    object = edition.follow(link, base) else panic("a link leads nowhere")
    expect base.types[object.type_number()].name == node.type_name
    expect object.data() == node.contents.replace(`\x00`, "\0").bytes
    expect object.marks()
      == Marks { is_writable: node.mark == "writable", has_identity: node.mark == "identity" }
    expect object.links().map(target => target == null) == node.links.map(next => next is none)
    for position, next in node.links {
      if next is some(target) { pending.push((target, object.link(position))) }
    }
  }

  found
}

test "each edition reads as the model does, and holds just what it has to" (
  seed: u64,
  is_strict: Bool,
) {
  family = model.random_family(seed)
  threshold = if is_strict { 3 } else { 2 }
  Factored { base, editions } = factor(family.images(), threshold)

  (reachable, equal) = (family.reachable(), family.equal_pairs())
  var base_links = Map<Int, Link>()
  for index, edition in editions {
    found = read_against(family, index, edition, base)
    for node, link in found {
      users = Set.of(reachable.filter(n => equal.has((node, n))).map(n => family.nodes[n].edition))
      expect layout.is_in_base(link) == (users.size >= threshold)
      if layout.is_in_base(link) { base_links[node] = link }
    }

    expect_one_copy_each(found, equal)
    expect Set.of(found.values().filter(link => not layout.is_in_base(link))).size
      == edition.starts.size
  }

  expect_one_copy_each(base_links, equal)
  expect Set.of(base_links.values()).size == base.starts.size
}

fn expect_one_copy_each(links: Map<Int, Link>, equal: Set<(Int, Int)>) {
  for a, first in links {
    for b, second in links { expect (first == second) == equal.has((a, b)) }
  }
}
