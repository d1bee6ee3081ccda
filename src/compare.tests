import ./model { Family }
import ./samples { sample }
import ./source

// A whole image can stand for an edition and its base. The first object in each is at 52.
fn compare_texts(original: Str, factored: Str) {
  check_same(sample(original), sample(factored), sample(factored))
}

test "order, unreachable objects and merging of unmarked objects don't matter" {
  compare_texts(`a = n b c; b = n "x"; c = n "x"; lost = n "y"`, `b = n "x"; a = n b b`)
  compare_texts(`a = n b; b = n c; c = n b`, `a = n a`)
  compare_texts(`a = n b b; writable b = n a`, `writable b = n a; a = n b b`)
}

test "data, marks and the number of links have to match" {
  changed = each(`a = n "y"`, `a = n "x\x00"`, `identity a = n "x"`, `a = n - "x"`)
  expect compare_texts(`a = n "x"`, changed) fails :contents(52)
}

test "links have to match, in order, all the way round a cycle" {
  expect compare_texts(`a = n -`, `a = n a`) fails :link(52, 0)
  expect compare_texts(`a = n - a`, `a = n - -`) fails :link(52, 1)
  expect compare_texts(
    `a = n b c; b = n "b"; c = n "c"`,
    `a = n c b; b = n "b"; c = n "c"`,
  ) fails :contents(68)
  expect compare_texts(`a = n b "a"; b = n a`, `a = n b "a"; b = n b`) fails :link(68, 0)
}

test "marked objects can't be merged or split" {
  mark = each("writable", "identity")
  (two, one) = ("a = n b c; {mark} b = n; {mark} c = n", "a = n b b; {mark} b = n")
  expect compare_texts(two, one) fails :merged(68, 76)
  expect compare_texts(one, two) fails :link(52, _)
}

test "types and roots have to match" {
  (rootless, rooted) = (source.build("type n\nroot -"), source.build("type n\nroot a\na = n"))
  check_same(rootless, rootless, rootless)
  expect check_same(rootless, rooted, rooted) fails :root
  expect check_same(rooted, rootless, rootless) fails :root
  expect check_same(source.build("type m\nroot -"), rootless, rootless) fails :types
}

// Walks two of the model's editions side by side. Each node of the first has to meet just one node
// of the second, with the same contents, and no two marked nodes may meet the same one.
fn model_accepts(family: Family, original: Int, factored: Int) -> Bool {
  var met = Map<Int, Int>(), pending = [(family.roots[original], family.roots[factored])].list()
  while pending.pop() is some(links) {
    if links is (none, none) { continue }
    (some(from), some(to)) = links else return false
    if met.put(from, to) is some(earlier) {
      if earlier != to { return false }
      continue
    }

    (a, b) = (family.nodes[from], family.nodes[to])
    if (a.shape, a.marks, a.contents) != (b.shape, b.marks, b.contents) { return false }
    if a.links.size != b.links.size { return false }
    for position, link in a.links { pending.push((link, b.links[position])) }
  }

  marked = met.keys().filter(node => family.nodes[node].marks != layout.Marks {})
  Set.of(marked.map(node => met[node])).size == marked.size
}

// The proof shows only that what's accepted reads the same. This also tries what has to be
// accepted.
test "accepts just the pairs of random editions that the model does" (seed: u64) {
  family = model.random_family(seed)
  images = family.images()
  for first, original in images {
    for second, factored in images {
      if model_accepts(family, first, second) {
        expect check_same(original, factored, factored) succeeds
      } else {
        expect check_same(original, factored, factored) fails _
      }
    }
  }
}
