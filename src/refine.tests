import random

// Renumbers the keys from 0, in the order that they first appear.
fn numbered<K: Key + Copy + Owned>(keys: [K]) -> Grouping {
  var numbers = Map<K, u32>()
  blocks = keys.map(key => numbers.get_or_insert(key, u32(numbers.size)))
  Grouping { blocks, block_count: numbers.size }
}

// Moore's algorithm: regroup every node by its links' blocks, until nothing changes.
fn plain_refine(initial: Grouping, edges: [Edge]) -> Grouping {
  var grouping = copy initial
  loop {
    var keys = grouping.blocks.map(block => [block].list())
    for edge in edges {
      keys[edge.source].extend([edge.position, grouping.blocks[edge.target]])
    }

    next = numbered(keys)
    if next.block_count == grouping.block_count { return next }
    grouping = next
  }
}

// Copies of one small graph whose links go to any copy, and a few stray links. So most nodes have
// equals, and the others differ only at a distance.
test "agrees with the plain version" (seed: u64) {
  var rng = random.new(seed), edges = List<Edge>()
  (size, copies, positions) = (1 + rng.below(12), 1 + rng.below(5), 1 + rng.below(3))
  colors = List.filled_by(size, _ => rng.below(4) == 0)
  for position in 0..positions {
    targets = List.filled_by(size, _ => rng.below(size + 1))
    for node in 0..size * copies {
      target = if rng.below(40) == 0 { rng.below(size + 1) } else { targets[node % size] }
      if target == size { continue }
      linked = target + size * rng.below(copies)
      edges.push(Edge { source: u32(node), position: u32(position), target: u32(linked) })
    }
  }

  initial = numbered(colors.repeat(copies))
  refined = refine(initial, edges)
  expect Grouping { ..refined, blocks: numbered(refined.blocks).blocks }
    == plain_refine(initial, edges)
}

test "an empty graph" {
  expect refine(Grouping { blocks: [], block_count: 0 }, []).block_count == 0
}

// The plain version would take a round for each node here.
test "a long ring folds to its period" {
  (period, size) = (10_000, 30_000)
  edges =
    List.filled_by(size, n => Edge { source: u32(n), position: 0, target: u32((n + 1) % size) })
  refined = refine(numbered(List.filled_by(size, n => n % period == 0)), edges)
  expect refined.block_count == period
  expect refined.blocks == refined.blocks[..period].repeat(3)
}
