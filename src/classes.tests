import ./factor { Factored }
import ./model
import ./samples { sample, sample_base }

fn class_count(inputs: [Str]) -> Int { classify(inputs.map(objects => sample(objects))).count }

test "equality looks at contents and at links, in order" {
  expect class_count([`a = n b c; b = n "x"; c = n "x"`, `a = n b b; b = n "x"`]) == 2
  expect class_count([`a = n b -; b = n`, `a = n - b; b = n`]) == 3
}

test "cycles are equal however they're unrolled or entered" {
  expect class_count([`a = n a`, `a = n b; b = n a`, `a = n b; b = n c; c = n b`]) == 1
  expect class_count([`a = n b "x"; b = n a "y"`, `a = n b "y"; b = n a "x"`]) == 2
  expect class_count([`a = n a`, `a = n b; b = n c; c = n -`]) == 4
}

test "marked objects are never equal, and nor is what leads to different ones" {
  objects = "a = n b c; b = n m; c = n m; {each("writable", "identity")} m = n"
  expect class_count([objects]) == 3 and class_count([objects, objects]) == 6
}

test "there have to be fewer objects than the limit, in all the inputs and the base together" {
  inputs = [sample(`a = n b; b = n`), sample(`a = n`)]
  expect classify(inputs, object_limit: 4).count == 2
  expect classify(inputs, object_limit: 3) fails TooManyObjects {}

  base = sample_base(`a = n "x"`)
  expect classify(inputs, base, object_limit: 5).count == 3
  expect classify(inputs, base, object_limit: 4) fails TooManyObjects {}
}

test "agrees with the model on which objects are equal" (seed: u64) {
  family = model.random_family(seed)
  images = family.images()
  classes = classify(images)
  class_of = List.filled_by(family.nodes.size, node => {
    input = family.nodes[node].edition
    classes.of(input, images[input].starts[family.position_of(node)])
  })

  (reachable, equal) = (family.reachable(), family.equal_pairs())
  for node, class in class_of { expect (class is not none) == reachable.has(node) }
  for a in reachable {
    for b in reachable { expect (class_of[a] == class_of[b]) == equal.has((a, b)) }
  }
}

test "an edition with its base has the classes that its original has" (seed: u64) {
  originals = model.random_family(seed).images()
  Factored { base, editions, .. } = factor.factor(originals, each(2, 3))
  expect classify(editions, base).count == classify(originals).count

  classes = classify(originals + editions, base)
  expect Set.of(base.starts.map(at => classes.of_base(at))).size == base.starts.size
  expect base.starts.all(at => classes.of_base(at) < classes.count)
  for index, edition in editions {
    before = classes.of_target(u32(index), originals[index].root())
    after = classes.of_target(u32(originals.size + index), edition.root())
    expect (before != after) == edition.starts.any(at => edition.object(at).is_marked())
  }
}

// Real hashes almost never collide in a test, so this is what tries the exact comparison.
test "the classes don't depend on the hashes" (seed: u64) {
  inputs = model.random_family(seed).images()
  colliding = inputs.map(input => survey.survey(input, 0).map(one => Reached { ..one, hash: 15 }))
  images = Images { inputs, base: none }
  var classes = Classes(images)
  cyclic = classes.settle_acyclic(images, Surveys { base: [], inputs: colliding })
  classes.settle_cyclic(images, cyclic)
  expect classes == classify(inputs)
}

// A lookup compares an object with every group that has its hash, so this is what keeps it quick.
// Chance alone gives these few thousand hashes three repeats less than once in a billion runs.
test "groups almost never share a hash, however many editions there are" (seed: u64) {
  inputs = model.random_family(seed).images().repeat(40)
  surveys = survey.survey_all(inputs)
  hashes = Set.of(surveys.inputs.flat_map(reached => reached.map(entry => entry.hash)))
  images = Images { inputs, base: none }
  var classes = Classes(images)
  cyclic = classes.settle_acyclic(images, surveys)
  expect classes.count + cyclic.lookalikes.block_count - hashes.size < 3
}

test "the table grows, even after a long run of marked objects" {
  names = List.filled_by(500, n => "m{n} t{n}").join(" ")
  objects = List.filled_by(500, n => "writable m{n} = n t{n}; t{n} = n \"{n}\"").join("; ")
  expect class_count(["a = n {names}; {objects}"; 3]) == 3 * 501 + 500
}
