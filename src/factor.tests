import crc
import random
import ./model { Family }
import ./quoting
import ./samples { sample, sample_base }
import ./source

// The data of each object in the base, and then in each edition.
fn placement(inputs: [Str], threshold: Threshold = 2) -> List<Text> {
  data_in(factor(inputs.map(objects => sample(objects)), threshold))
}

fn kept_placement(base: Str, inputs: [Str]) -> List<Text> {
  data_in(keep(sample_base(base), inputs.map(objects => sample(objects))))
}

fn data_in(factored: Factored) -> List<Text> {
  ([factored.base].list() + factored.editions).map(stored => {
    stored.starts.map(at => stored.object(at).data().utf8_lossy()).join(" ")
  })
}

test "what leads to an edition's own data stays out of the base" {
  menu = `a = n item icon "menu"; item = n label icon "item"; icon = n "icon"; label = n`
  expect placement(["{menu} \"Stop\"", "{menu} \"Halt\""])
    == ["icon", "menu item Stop", "menu item Halt"]
}

test "a cycle is shared whole, or not at all" {
  ring = `a = n b "1"; b = n c "2"; c = n a d "3"; d = n`
  expect placement(["{ring} \"x\"", "{ring} \"x\"", "{ring} \"y\""])
    == ["1 2 3 x", "", "", "1 2 3 y"]
}

test "marked objects stay in their editions, and may point into the base" {
  objects = `a = n b c "top"; writable b = n d "w"; identity c = n d "i"; d = n "leaf"`
  expect placement([objects, objects]) == ["leaf", "top w i", "top w i"]
}

test "the threshold counts editions, and not uses" {
  inputs = [`a = n b c "A"; b = n "x"; c = n "x"`, `a = n b "B"; b = n "x"`, `a = n "C"`]
  expect placement(inputs, 2) == ["x", "A", "B", "C"]
  expect placement(inputs, each(3, 4)) == ["", "A x", "B x", "C"]
  expect placement(inputs[..1]) == ["", "A x"]
}

test "unreachable objects are dropped, and don't count as uses" {
  expect placement([`a = n "A"; b = n "B"; writable c = n`, `a = n "B"`]) == ["", "A", "B"]
}

test "images with nothing in them" {
  empty = source.build("root -")
  factored = factor([empty, empty], 2)
  expect factored.base.starts.is_empty() and factored.editions[1].root() == null
}

test "a threshold in the hundreds is met by exactly that many editions" {
  inputs = List.filled(300, sample(`a = n "x"`))
  expect factor(inputs, 300).base.starts.size == 1
  expect factor(inputs, each(301, (1 << 32) + 2)).base.starts.is_empty()
}

test "objects that differ in one bit of their type's number aren't merged" {
  numbers = List.filled_by(10, bit => 1023 - (1 << bit)) + [1023]
  types = List.filled_by(1024, number => "type t{number} *...\n").join("")
  objects = numbers.map(number => "o{number} = t{number}\n").join("")
  links = numbers.map(number => "o{number}").join(" ")
  original = source.build("{types}{objects}root a\na = t0 {links}")
  base = factor([original, original], 2).base
  expect base.starts.map(at => Int(base.object(at).type_number())) == numbers + [0]
}

test "editions have to have the same types" {
  other = source.build("type n *...\nroot -")
  expect factor([sample("a = n"), sample("a = n"), other], 2) fails DifferentTypes { index: 2 }
}

// `factor` checks its own result, and would panic at a wrong one.
test "an image that's one bit away from another is factored with it, unless its types differ" {
  good = samples.varied()
  for forged in samples.forgeries_of(good) {
    if forged.types == good.types {
      expect factor([good, forged], 2) succeeds
    } else {
      expect factor([good, forged], 2) fails DifferentTypes { index: 1 }
    }
  }
}

test "a base that's too large is refused, even though each original fits" {
  inputs = [`a = n "x"`, `a = n "x"`, `a = n "y"`, `a = n "y"`].map(objects => sample(objects))
  expect factor(inputs, 2, max_base_size: 76).base.bytes.size == 76
  expect factor(inputs, 2, max_base_size: 75) fails TooLarge {}
}

// Flips some bits in a record of five bytes or more. Half of the changes are multiples of the
// CRC-32's polynomial, which are just the ones that it can't see, wherever they fall in a file.
fn change_record(edit rng: random.Rng, edit record: List<u8>) {
  var flips = List.filled_by(1 + rng.below(record.size - 4), _ => u8(rng.below(256)))
  flips[0] = u8(1 + rng.below(255))
  if rng.below(2) == 0 {
    flips.put_le32(crc.crc32(0, flips) ^ crc.crc32(0, List.filled(flips.size, u8(0))))
  }

  at = rng.below(record.size - flips.size + 1)
  for index, bits in flips { record[at + index] ^= bits }
}

// Two editions that share all of these records.
fn release_of(records: [List<u8>]) -> Factored {
  var objects = "a = n", shared = ""
  for index, record in records {
    objects.add(" r{index}")
    shared.add("\nr{index} = n {quoting.quote(record)}")
  }

  texts = ["en", "de"].map(name => "type n n...\nroot a\n{objects} \"{name}\"{shared}")
  factor(texts.map(text => source.build(text)), 2)
}

test "an edition opens with its own base, and not with one whose records differ" (seed: u64) {
  var rng = random.new(seed)
  var records = List.filled_by(1 + rng.below(3), _ => {
    List.filled_by(5 + rng.below(60), _ => u8(rng.below(256)))
  })

  before = release_of(records)
  for edit record in records { change_record(edit rng, edit record) }
  after = release_of(records)
  for edition in before.editions {
    expect image.open_edition(edition.bytes, before.base) succeeds
    expect image.open_edition(edition.bytes, after.base) fails :wrong_base
  }
}

// Reads an edition against the model's nodes, without the program's own comparison. Returns where
// each node has ended up.
fn read_against(family: Family, index: Int, edition: Image, base: Image) -> Map<Int, Link> {
  var found = Map<Int, Link>(), pending = List<(Int, Link)>()
  expect (edition.root() == null) == (family.roots[index] is none)
  if family.roots[index] is some(root) { pending.push((root, edition.root())) }
  while pending.pop() is some((number, link)) {
    if found.get(number) is some(earlier) {
      expect earlier == link
      continue
    }

    found[number] = link
    node = family.nodes[number]
    object = edition.follow(link, base) else panic("a link leads nowhere")
    expect base.types[object.type_number()].name == "t{node.shape}"
    expect object.data() == node.contents.replace(`\x00`, "\0").bytes
    expect object.marks() == node.marks
    expect object.links().map(target => target == null) == node.links.map(next => next is none)
    for position, next in node.links {
      if next is some(target) { pending.push((target, object.link(position))) }
    }
  }

  found
}

test "each edition reads as the model does, and holds just what it has to" (seed: u64) {
  expect_as_modeled(model.random_family(seed))
}

// Tries every threshold, up to one that no object can meet.
fn expect_as_modeled(family: Family, names: [Text] = []) {
  (originals, equal) = (family.images(), family.equal_pairs())
  asked_for = family.asked_for(names).filter(node => family.fits_a_base(node))
  for threshold in 2..=max(originals.size + 1, 3) {
    expect_placement(family, equal, factor(originals, threshold, names), (node, users) => {
      users.size >= threshold or asked_for.any(other => equal.has((node, other)))
    })
  }
}

// Each reachable node is stored once, in the right image, and nothing else is. `belongs_in_base` is
// given a node, and the editions that use an equal of it.
fn expect_placement(
  family: Family,
  equal: Set<(Int, Int)>,
  factored: Factored,
  belongs_in_base: fn(Int, Set<Int>) -> Bool,
) {
  reachable = family.reachable()
  var base_links = Map<Int, Link>()
  for index, edition in factored.editions {
    found = read_against(family, index, edition, factored.base)
    for node, link in found {
      users = Set.of(reachable.filter(n => equal.has((node, n))).map(n => family.nodes[n].edition))
      expect layout.is_in_base(link) == belongs_in_base(node, users)
      if layout.is_in_base(link) { base_links[node] = link }
    }

    expect_one_copy_each(found, equal)
    expect Set.of(found.values().filter(link => not layout.is_in_base(link))).size
      == edition.starts.size
  }

  expect_one_copy_each(base_links, equal)
  expect Set.of(base_links.values()).size == factored.base.starts.size
}

fn expect_one_copy_each(links: Map<Int, Link>, equal: Set<(Int, Int)>) {
  for a, first in links {
    for b, second in links { expect (first == second) == equal.has((a, b)) }
  }
}

// Factors a fixed set of random families, of which five or more have to have each wanted case.
// Otherwise a change to the generator could leave the drawn tests with little to try.
fn expect_fixed_set<E>(names: [Text], find_cases: fn(Family) -> Set<Text> fails E, wanted: [Str]) {
  var seen = Map<Text, Int>()
  for seed in u64(0)..100 {
    family = model.random_family(seed)
    expect_as_modeled(family, names)
    for case in find_cases(family) { seen.increment(case) }
  }

  for case in wanted { expect (seen.get(case) else 0) >= 5 }
}

test "a fixed set of random families has each kind of case, and is factored as modeled" {
  expect_fixed_set([], cases_in, [
    "a null root",
    "both marks",
    "a typed link into the base",
    "a typed link in the base",
    "a loop in the base",
    "more shared by 4 than by 5",
  ])
}

fn cases_in(family: Family) -> Set<Text> {
  var cases = Set<Text>()
  images = family.images()
  Factored { base, editions, .. } = factor(images, 2)
  for index, edition in editions {
    if edition.root() == null { cases.add("a null root") }
    found = read_against(family, index, edition, base)
    for number, link in found {
      node = family.nodes[number]
      if node.marks.is_writable and node.marks.has_identity { cases.add("both marks") }
      for position, next in node.links {
        target = found[next else continue]
        if not layout.is_in_base(target) { continue }
        if target == link { cases.add("a loop in the base") }
        if family.shapes[node.shape].slot(position) is not none {
          cases.add("a typed link {if layout.is_in_base(link) { "in" } else { "into" }} the base")
        }
      }
    }
  }

  if images.size >= 5 and factor(images, 4).base.starts.size > factor(images, 5).base.starts.size {
    cases.add("more shared by 4 than by 5")
  }

  cases
}

test "a kept base is used by a single input, and gains nothing that every input has" {
  inputs = [`a = n b c "A"; b = n "x"; c = n "new"`, `a = n b b c "B"; b = n "new"; c = n "new"`]
  expect kept_placement(`a = n "x"; b = n "y"`, inputs) == ["x y", "A new", "B new"]
}

test "a cycle is found in a kept base at any length, and a near miss isn't" {
  inputs = [
    `a = n b "2"; b = n c "1"; c = n d "2"; d = n a "1"`,
    `a = n b "1"; b = n c "2"; c = n a "1"`,
  ]

  expect kept_placement(`a = n b "1"; b = n a "2"`, inputs) == ["1 2", "", "1 2 1"]
}

test "a marked object stays in its edition, though a kept base has one like it" {
  objects = "a = n b \"top\"; {each("writable", "identity")} b = n c \"m\"; c = n \"leaf\""
  expect kept_placement(`a = n b "top"; b = n c "m"; c = n "leaf"`, [objects])
    == ["top m leaf", "top m"]
}

test "a base with equal objects can't be kept, even if nothing uses them" {
  base = sample_base(each(`a = n "x"; b = n "x"`, `a = n b; b = n a`, `a = n a; b = n a`))
  expect keep(base, [sample(`a = n "y"`)]) fails EqualObjects { first: 52, second: 64 }
}

test "a whole image has to have a kept base's types, in the same order" {
  (first, swapped) =
    (source.build("type a\ntype b\nroot -"), source.build("type b\ntype a\nroot -"))
  Factored { base, editions, .. } = factor([first], 2)
  expect keep(base, [editions[0], first, swapped]) fails DifferentTypes { index: 2 }
  expect keep(base, [swapped, swapped]) fails DifferentTypes { index: 0 }
}

// The first few of a random family's editions have shipped, and the rest are new.
test "editions for a kept base read as the model does, and hold just what it lacks" (seed: u64) {
  family = model.random_family(seed)
  originals = family.images()
  (shipped_count, threshold) = (1 + Int(seed % u64(originals.size)), each(2, 3))
  base = factor(originals[..shipped_count], threshold).base
  kept = keep(base, originals)
  expect kept.base.bytes == base.bytes and kept.editions.size == originals.size
  expect_placement(family, family.equal_pairs(), kept, (_, users) => {
    users.count(user => user < shipped_count) >= threshold
  })
}

test "an edition for a kept base is the one that shipped, whatever the other inputs" (seed: u64) {
  var rng = random.new(seed)
  originals = model.random_family(seed).images()
  shipped = factor(originals[..1 + rng.below(originals.size)], each(2, 3))
  alone = originals.map(original => keep(shipped.base, [original]).editions[0])
  expect alone[..shipped.editions.size] == shipped.editions

  // Any of them, in any order, each as a whole image or as an edition.
  chosen = List.filled_by(1 + rng.below(8), _ => rng.below(originals.size))
  inputs = chosen.map(n => if rng.below(2) == 0 { originals[n] } else { alone[n] })
  expect keep(shipped.base, inputs).editions == chosen.map(n => alone[n])
}

fn total_after(originals: [Image]) -> Int {
  Factored { base, editions, .. } = factor(originals, 2)
  base.bytes.size + editions.sum(edition => edition.bytes.size)
}

// Any of a random family's editions, in any order, each as a whole image or as an edition.
test "a kept base's figures are those of the model, and of really factoring again" (seed: u64) {
  var rng = random.new(seed)
  family = model.random_family(seed)
  originals = family.images()
  base = factor(originals[..1 + rng.below(originals.size)], each(2, 3)).base
  chosen = List.filled_by(1 + rng.below(4), _ => rng.below(originals.size))
  inputs = chosen.map(n => {
    if rng.below(2) == 0 { return originals[n] }
    keep(base, [originals[n]]).editions[0]
  })

  kept = keep(base, inputs)
  expect kept.payoff?.total_with_new_base == total_after(chosen.map(n => originals[n]))

  var used = Set<Link>()
  for index, edition in kept.editions {
    used.extend(read_against(family, chosen[index], edition, base).values())
  }

  unused = base.starts.filter(at => not used.has(layout.base_link(at)))
  expect kept.payoff?.unused_bytes == unused.sum(at => base.object(at).size())
}

// `factor` never makes an edition like this one.
test "an edition's unreachable objects and second copies count as they would in a whole image" {
  base = sample_base(`a = n "linked"; b = n "copied"; c = n "lost"`)
  (linked, lost) = (layout.base_link(base.starts[0]), layout.base_link(base.starts[2]))
  var out = Writer(:edition, [])
  out.add(0, layout.Marks {}, 3, "")
  out.set_link(32, 0, linked)
  for position in 1..3 {
    out.set_link(32, position, out.add_like(base.object(base.starts[1])))
  }

  unreachable = out.offset()
  out.add(0, layout.Marks {}, 1, "unreachable")
  out.set_link(unreachable, 0, lost)
  edition = image.open_edition(out.finish(32, base.checksum()), base)

  kept = keep(base, [edition])
  expect kept.editions == [edition]
  expect kept.payoff?.unused_bytes == 16 + 12
  expect kept.payoff?.total_with_new_base
    == total_after([sample(`a = n b c c; b = n "linked"; c = n "copied"`)])
}

// Objects may have the type `n` or `s`, and --share names `s`.
fn shared_placement(inputs: [Str], threshold: Threshold = 2) -> List<Text> {
  originals = inputs.map(objects => sample(objects, "type n *...; type s *..."))
  data_in(factor(originals, threshold, ["s"]))
}

test "a named type goes in the base with all that it leads to, whatever the threshold" {
  objects = `a = n b d "top"; b = s c - "s"; c = n b "ring"; d = n c "other"`
  expect shared_placement([objects], each(2, 3, 1 << 40)) == ["s ring", "top other"]
  expect shared_placement([`a = s b "root"; b = n "leaf"`]) == ["root leaf", ""]
}

test "a named type's equal objects are stored once, and the rest is placed as usual" {
  inputs = [
    `a = n b c d "A"; b = s "x"; c = s "x"; d = n "both"`,
    `a = n b c d "B"; b = s "x"; c = s "y"; d = n "both"`,
  ]

  expect shared_placement(inputs, 2) == ["x y both", "A", "B"]
  expect shared_placement(inputs, 3) == ["x y", "A both", "B both"]
}

test "what a named type leads to in one edition is shared by another that has its equal" {
  inputs = [`a = n b "A"; b = n "x"`, `a = s b "B"; b = n "x"`]
  expect shared_placement(inputs, 3) == ["x B", "A", ""]
}

test "an unreachable object of a named type is dropped, and takes nothing to the base" {
  expect shared_placement([`a = n b "top"; b = n "x"; lost = s b "lost"`]) == ["", "top x"]
}

test "a marked object stays in its edition though its type is named, and what it leads to goes" {
  objects = "a = n b \"top\"; {each("writable", "identity")} b = s c \"m\"; c = n \"leaf\""
  expect shared_placement([objects]) == ["leaf", "top m"]
  expect shared_placement([objects, objects], each(2, 3)) == ["leaf", "top m", "top m"]
}

test "what leads to a marked object stays in its edition, even round a cycle, and the rest goes" {
  ring = `a = s b m x "1"; b = s c "2"; c = n a y "3"; x = n "x"; y = n y "y"`
  expect shared_placement(["{ring}; {each("writable", "identity")} m = n z \"m\"; z = n \"z\""])
    == ["x y z", "1 2 3 m"]
}

test "a named type has to be declared, and needn't have objects" {
  original = source.build("type n\ntype spare\nroot a\na = n")
  expect factor([original], 2, ["spare"]) == factor([original], 2)
  name = each("N", "", "spar", "spares", "n ", "*", "n,spare")
  expect factor([original], 2, ["n", name]) fails UnknownTypes(_)
  expect factor([original, sample("a = n")], 2, [name]) fails DifferentTypes { index: 1 }
}

test "a base that's too large is refused, when it's a named type that makes it so" {
  inputs = [sample(`a = n "x"`), sample(`a = n "y"`)]
  expect factor(inputs, 2, ["n"], max_base_size: 76).base.bytes.size == 76
  expect factor(inputs, 2, ["n"], max_base_size: 75) fails TooLarge {}
}

test "with named types, each edition reads as the model does, and holds just the rest" (seed: u64) {
  var rng = random.new(seed)
  family = model.random_family(rng.next())
  expect_as_modeled(family, family.random_names(edit rng))
}

test "a fixed set of random families has each kind of named object, and is factored as modeled" {
  wanted = ["unreachable", "marked", "leads to a marked one", "leads to another type"]
  expect_fixed_set(["t0"], named_cases_in, wanted)
}

// The kinds of object that naming the type t0 meets.
fn named_cases_in(family: Family) -> Set<Text> {
  asked_for = family.asked_for(["t0"])
  var cases = Set<Text>()
  for number, node in family.nodes {
    if not asked_for.has(number) {
      if node.shape == 0 { cases.add("unreachable") }
    } else if node.marks != layout.Marks {} {
      cases.add("marked")
    } else if not family.fits_a_base(number) {
      cases.add("leads to a marked one")
    } else if node.shape != 0 {
      cases.add("leads to another type")
    }
  }

  cases
}

test "the order of the named types, or naming one twice, changes no byte" (seed: u64) {
  var rng = random.new(seed)
  family = model.random_family(rng.next())
  (originals, names) = (family.images(), family.random_names(edit rng))
  var shuffled = names + names[..rng.below(names.size + 1)]
  rng.shuffle(edit shuffled)
  threshold = each(2, 3)
  expect factor(originals, threshold, shuffled) == factor(originals, threshold, names)
}

test "a base with named types can be kept, and gives the editions that shipped" (seed: u64) {
  var rng = random.new(seed)
  family = model.random_family(rng.next())
  originals = family.images()
  count = 1 + rng.below(originals.size)
  shipped = factor(originals[..count], each(2, 3), family.random_names(edit rng))
  kept = keep(shipped.base, originals)
  expect kept.base == shipped.base and kept.editions[..count] == shipped.editions
  expect kept.payoff == Payoff { unused_bytes: 0, total_with_new_base: total_after(originals) }
}
