import ./samples { sample }

// Each reached object's data and nature, in order.
fn natures(objects: Str) -> Text {
  input = sample(objects)
  survey(input, 0)
    .map(entry => "{input.object(entry.link).data().utf8_lossy()} {entry.nature}")
    .join(", ")
}

test "targets come first, once each, and unreachable objects are left out" {
  expect natures(`a = n b c - "a"; b = n c "b"; c = n "c"; d = n a "d"`)
    == "c acyclic, b acyclic, a acyclic"
}

test "what leads to a cycle is cyclic, and what a cycle leads to isn't" {
  expect natures(`a = n b "a"; b = n c "b"; c = n b d "c"; d = n "d"`)
    == "d acyclic, c cyclic, b cyclic, a cyclic"
}

test "a cycle through a marked object doesn't count, but its links are followed" {
  expect natures(`a = n b "a"; writable b = n a c "b"; c = n b "c"`)
    == "b marked, a acyclic, c acyclic"
}

test "equal objects hash alike, wherever they are" {
  first = survey(sample(`a = n b a "x"; b = n "y"`), 0)
  second = survey(sample(`b = n "y"; c = n b a "x"; a = n b c "x"`), 1)
  expect second.map(entry => entry.hash) == [first[0].hash, first[1].hash, first[1].hash]
}

test "a long chain needs no deep stack, and its hashes don't repeat" {
  chain = List.filled_by(20_000, n => "o{n} = n o{n + 1}").join("; ")
  reached = survey(sample("a = n o0; {chain}; o20000 = n"), 0)
  expect Set.of(reached.map(entry => entry.hash)).size == 20_002
}

test "what leads to a marked object hashes differently in each edition" {
  names = List.filled_by(50, n => "item{n}").join(" ")
  objects = List.filled_by(50, n => "item{n} = n setting{n}; writable setting{n} = n").join("; ")
  input = sample("a = n {names}; {objects}")
  var hashes = Set<u32>()
  for seed in u64(0)..50 { hashes.extend(survey(input, seed).map(entry => entry.hash)) }

  expect hashes.size == 50 * input.starts.size
}
