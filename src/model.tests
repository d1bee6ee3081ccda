// Random editions, and a slow, plain account of which of their objects are equal. It's written from
// the spec, and uses the program only to turn its editions into images.
import random
import ./image { Image }
import ./source

// All the editions' nodes are in one list, and a link is an index into it.
pub data Node { edition: Int, mark: Text, type_name: Text, contents: Text, links: List<Int?> }
pub data Family { nodes: List<Node>, roots: List<Int> }

// Each edition is one or two copies of the same small graph, with links that go to either copy, and
// with a few changes. So equal objects and near misses are both common, on cycles and off them.
pub fn random_family(seed: u64) -> Family {
  var rng = random.new(seed), family = Family { nodes: [], roots: [] }
  size = 1 + rng.below(7)
  pattern = List.filled_by(size, index => random_node(edit rng, index, size))
  for edition in 0..1 + rng.below(4) {
    (first, copies) = (family.nodes.size, 1 + rng.below(2))
    family.roots.push(first)
    for index in 0..size * copies {
      node = if rng.below(10) == 0 {
        random_node(edit rng, index % size, size)
      } else {
        pattern[index % size]
      }

      links = node.links.map(link => link.map(target => first + target + size * rng.below(copies)))
      family.nodes.push(Node { ..node, edition, links })
    }
  }

  family
}

fn random_node(edit rng: random.Rng, index: Int, size: Int) -> Node {
  links = List<Int?>.filled_by(rng.below(3) + Int(index == 0), _ => {
    if rng.below(4) == 0 { return rng.below(size) }
    if index + 1 == size or rng.below(8) == 0 { return none }
    index + 1 + rng.below(size - index - 1)
  })

  mark = match rng.below(20) {
    0 => "writable"
    1 => "identity"
    else => ""
  }

  type_name = if rng.below(5) == 0 { "m" } else { "n" }
  Node { edition: 0, mark, type_name, contents: ["", "", "x", `x\x00`][rng.below(4)], links }
}

// An image's objects are its edition's nodes, in order.
pub fn Family.images(self) -> List<Image> {
  List.filled_by(@roots.size, edition => {
    var text = "type n *...\ntype m *...\nroot o{@roots[edition]}\n"
    for index, node in @nodes {
      if node.edition != edition { continue }
      links = node.links.map(link => link.map(target => "o{target}") else "-").join(" ")
      text.add("{node.mark} o{index} = {node.type_name} {links} \"{node.contents}\"\n")
    }

    source.build(text) catch e { panic("{e}") }
  })
}

// The nodes that some root leads to.
pub fn Family.reachable(self) -> List<Int> {
  var found = copy @roots, next = 0
  while next < found.size {
    for link in @nodes[found[next]].links {
      if link is some(target) { found.push_unique(target) }
    }

    next += 1
  }

  found
}

// Takes every pair to be equal, and strikes pairs out until those that are left support each other.
pub fn Family.equal_pairs(self) -> Set<(Int, Int)> {
  var pairs = Set<(Int, Int)>()
  for a in 0..@nodes.size {
    for b in 0..@nodes.size { pairs.add((a, b)) }
  }

  loop {
    kept = Set.of(pairs.keys().filter(((a, b)) => a == b or can_merge(@nodes[a], @nodes[b], pairs)))
    if kept.size == pairs.size { return pairs }
    pairs = kept
  }
}

fn can_merge(a: Node, b: Node, equal: Set<(Int, Int)>) -> Bool {
  if a.mark != "" or b.mark != "" { return false }
  if a.type_name != b.type_name or a.contents != b.contents { return false }
  if a.links.size != b.links.size { return false }
  for position, link in a.links {
    match (link, b.links[position]) {
      (some(x), some(y)) => if not equal.has((x, y)) { return false }
      (none, none) => {}
      else => return false
    }
  }

  true
}
