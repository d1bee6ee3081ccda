// Random editions, and a slow, plain account of which of their objects are equal. It's written from
// the spec, and uses the program only to turn its editions into images.
import random
import ./image { Image }
import ./layout { Marks }
import ./source

// A slot is the index of the type that it takes, or none for any type.
pub data Shape { slots: List<Int?>, is_list: Bool }

// All the editions' nodes are in one list, and a link or a root is an index into it.
pub data Node { edition: Int, marks: Marks, shape: Int, contents: Text, links: List<Int?> }
pub data Family { shapes: List<Shape>, nodes: List<Node>, roots: List<Int?> }

// The type that a link at this position has to lead to, if there's one.
pub fn Shape.slot(self, position: Int) -> Int? { @slots[min(position, @slots.size - 1)] }

fn Shape.takes(self, position: Int, target: Int) -> Bool { (@slot(position) else target) == target }

// Each edition is one or two copies of the same small graph, with links that go to either copy, and
// with a few changes. So equal objects and near misses are both common, on cycles and off them.
pub fn random_family(seed: u64) -> Family {
  var rng = random.new(seed)
  var family = Family { shapes: random_shapes(edit rng), nodes: [], roots: [] }
  size = 1 + rng.below(7)
  plan = List.filled_by(size, _ => random_number(edit rng, family.shapes.size))
  pattern = List.filled_by(size, at => random_node(edit rng, family.shapes, plan, at, plan[at]))
  for edition in 0..1 + rng.below(6) {
    (first, copies) = (family.nodes.size, 1 + rng.below(2))
    family.roots.push(match rng.below(12) {
      0 => none
      1 => first + rng.below(size * copies)
      else => first
    })

    for index in 0..size * copies {
      node = if rng.below(10) == 0 {
        shape = random_number(edit rng, family.shapes.size)
        random_node(edit rng, family.shapes, plan, index % size, shape)
      } else {
        pattern[index % size]
      }

      links = node.links.map(link => link.map(target => first + target + size * rng.below(copies)))
      family.nodes.push(Node { ..node, edition, links })
    }
  }

  family.cut_mistyped_links()
  family
}

// The first two types are alike, so that some objects differ in nothing but their type. In a third
// of the families they're lists of anything, and there are no others.
fn random_shapes(edit rng: random.Rng) -> List<Shape> {
  if rng.below(3) == 0 {
    return List.filled(2, Shape { slots: [none], is_list: true })
  }

  count = 2 + rng.below(3)
  var shapes = List.filled_by(count, number => {
    slots = List<Int?>.filled_by(rng.below(3) + Int(number == 0), _ => {
      if rng.below(3) == 0 { none } else { random_number(edit rng, count) }
    })

    Shape { is_list: not slots.is_empty() and rng.below(2) == 0, slots }
  })

  shapes[1] = shapes[0]
  shapes
}

// Favors the first type, so that slots find targets and objects find equals.
fn random_number(edit rng: random.Rng, type_count: Int) -> Int {
  if rng.below(2) == 0 { 0 } else { rng.below(type_count) }
}

// `plan` has the type of each node in the pattern. Most links lead forward, or are null.
fn random_node(edit rng: random.Rng, shapes: [Shape], plan: [Int], at: Int, shape: Int) -> Node {
  Shape { slots, is_list } = shapes[shape]
  count = if is_list { slots.size - 1 + rng.below(3) + Int(at == 0) } else { slots.size }
  links = List<Int?>.filled_by(count, position => {
    from = if rng.below(4) == 0 { 0 } else if rng.below(8) == 0 { plan.size } else { at + 1 }
    targets = List
      .filled_by(plan.size - from, n => from + n)
      .filter(target => shapes[shape].takes(position, plan[target]))
    if targets.is_empty() { none } else { targets[rng.below(targets.size)] }
  })

  marks = match rng.below(30) {
    0 => Marks { is_writable: true }
    1 => Marks { has_identity: true }
    2 => Marks { is_writable: true, has_identity: true }
    else => Marks {}
  }

  Node { edition: 0, marks, shape, contents: ["", "", "x", `x\x00`][rng.below(4)], links }
}

// A change may have given a node a type that the slots which lead to it don't take.
fn Family.cut_mistyped_links(edit self) {
  shape_of = @nodes.map(node => node.shape)
  for edit node in @nodes {
    for position in 0..node.links.size {
      target = node.links[position] else continue
      if not @shapes[node.shape].takes(position, shape_of[target]) { node.links[position] = none }
    }
  }
}

// An image's objects are its edition's nodes, in order.
pub fn Family.images(self) -> List<Image> {
  List.filled_by(@roots.size, edition => {
    var text = "root {name_of(@roots[edition])}\n"
    for number, shape in @shapes {
      slots = shape.slots.map(slot => slot.map(target => "t{target}") else "*").join(" ")
      text.add("type t{number} {slots}{if shape.is_list { "..." } else { "" }}\n")
    }

    for index, node in @nodes {
      if node.edition != edition { continue }
      if node.marks.is_writable { text.add("writable ") }
      if node.marks.has_identity { text.add("identity ") }
      links = node.links.map(name_of).join(" ")
      text.add("o{index} = t{node.shape} {links} \"{node.contents}\"\n")
    }

    source.build(text) catch e { panic("{e}") }
  })
}

fn name_of(link: Int?) -> Text { link.map(target => "o{target}") else "-" }

// Which of its image's objects a node is.
pub fn Family.position_of(self, node: Int) -> Int {
  @nodes[..node].count(earlier => earlier.edition == @nodes[node].edition)
}

// The nodes that some root leads to.
pub fn Family.reachable(self) -> List<Int> { @led_to(@roots.filter_map(root => root)) }

// These nodes, and all that they lead to.
fn Family.led_to(self, take starts: List<Int>) -> List<Int> {
  var found = starts, next = 0
  while next < found.size {
    for link in @nodes[found[next]].links {
      if link is some(target) { found.push_unique(target) }
    }

    next += 1
  }

  found
}

// The nodes that --share asks for: each reachable one of a named type, and all that it leads to.
pub fn Family.asked_for(self, names: [Text]) -> List<Int> {
  @led_to(@reachable().filter(node => names.has("t{@nodes[node].shape}")))
}

// A base has no marked object, and has all that its objects lead to.
pub fn Family.fits_a_base(self, node: Int) -> Bool {
  @led_to([node]).all(target => @nodes[target].marks == Marks {})
}

// Any of the family's types, in any order, and maybe more than once.
pub fn Family.random_names(self, edit rng: random.Rng) -> List<Text> {
  List.filled_by(1 + rng.below(3), _ => "t{rng.below(@shapes.size)}")
}

// Takes every pair to be equal, and strikes pairs out until those that are left support each other.
pub fn Family.equal_pairs(self) -> Set<(Int, Int)> {
  var pairs = Set<(Int, Int)>()
  for a in 0..@nodes.size {
    for b in 0..@nodes.size { pairs.add((a, b)) }
  }

  loop {
    kept = Set.of(pairs.keys().filter(((a, b)) => a == b or can_merge(@nodes[a], @nodes[b], pairs)))
    if kept.size == pairs.size { return pairs }
    pairs = kept
  }
}

fn can_merge(a: Node, b: Node, equal: Set<(Int, Int)>) -> Bool {
  if a.marks != Marks {} or b.marks != Marks {} { return false }
  if a.shape != b.shape or a.contents != b.contents { return false }
  if a.links.size != b.links.size { return false }
  for position, link in a.links {
    match (link, b.links[position]) {
      (some(x), some(y)) => if not equal.has((x, y)) { return false }
      (none, none) => {}
      else => return false
    }
  }

  true
}
