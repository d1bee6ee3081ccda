// Hopcroft's partition refinement, which finds equal nodes in a graph with cycles in O(m log n).
//
// Nodes start in blocks that look alike. A block is split whenever its nodes' links at one position
// lead to different blocks. When nothing more splits, the nodes of a block can't be told apart.

// A node has at most one edge at each position.
pub data Edge { source: u32, position: u32, target: u32 }

// `blocks` has each node's block, and they're numbered from 0 with no gaps.
pub data Grouping { blocks: List<u32>, block_count: Size }

// Returns the coarsest grouping that keeps apart what `initial` does, and in which the nodes of a
// block have links at the same positions, to the same blocks.
pub fn refine(initial: Grouping, take edges: List<Edge>) -> Grouping {
  incoming = Incoming(initial.blocks.size, edges)
  var partition = Partition(initial), sources = SourcesByPosition {}

  // The blocks whose incoming edges may still split others.
  var splitters = List.filled_by(initial.block_count, block => u32(block))
  while splitters.pop() is some(splitter) {
    for node in partition.members_of(splitter) {
      for edge in incoming.edges_to(node) { sources.add(edge) }
    }

    for position in sources.used_positions {
      for source in sources.lists[position] { partition.mark(source) }
      partition.split_marked(edit splitters)
    }

    sources.clear()
  }

  Grouping { blocks: partition.nodes.map(node => node.block), block_count: partition.blocks.size }
}

// The edges, sorted by their targets. Those to node n are from `starts[n]` to `starts[n + 1]`.
type Incoming { starts: List<Size>, edges: List<InEdge> }
type InEdge { source: u32, position: u32 }

fn Incoming.new(node_count: Size, take edges: List<Edge>) -> Incoming {
  var starts = List<Size>.filled(node_count + 1, 0)
  for edge in edges { starts[edge.target] += 1 }
  for node in 0..node_count { starts[node + 1] += starts[node] }

  // Each entry is now the end of its node's edges, and moves down as they're filled in.
  var sorted = List.filled(edges.size, InEdge { source: 0, position: 0 })
  for edge in edges {
    starts[edge.target] -= 1
    sorted[starts[edge.target]] = InEdge { source: edge.source, position: edge.position }
  }

  Incoming { starts, edges: sorted }
}

fn Incoming.edges_to(self, node: u32) -> [InEdge] { @edges[@starts[node]..@starts[Int(node) + 1]] }

// The sources of one splitter's edges. The lists keep their memory from one splitter to the next.
type SourcesByPosition { lists: List<List<u32>> = [], used_positions: List<u32> = [] }

inline fn SourcesByPosition.add(edit self, edge: InEdge) {
  if edge.position >= @lists.size { @lists.grow_to(Int(edge.position) + 1, []) }
  if @lists[edge.position].is_empty() { @used_positions.push(edge.position) }
  @lists[edge.position].push(edge.source)
}

fn SourcesByPosition.clear(edit self) {
  for position in @used_positions { @lists[position].clear() }
  @used_positions.clear()
}

// Each block is a range of `members`, with its marked nodes first.
type Partition {
  members: List<u32>,
  nodes: List<Node>,
  blocks: List<Block>,
  marked_blocks: List<u32> = [],
}

type Node { block: u32, index: u32 }
type Block { start: u32, marked_end: u32, end: u32 }

fn Partition.new(initial: Grouping) -> Partition {
  var sizes = List.filled(initial.block_count, u32(0))
  for block in initial.blocks { sizes[block] += 1 }

  var blocks = List<Block>(), start = u32(0)
  for size in sizes {
    blocks.push(Block { start, marked_end: start, end: start })
    start += size
  }

  var members = List.filled(initial.blocks.size, u32(0)), nodes = List<Node>()
  for node, block in initial.blocks {
    index = blocks[block].end
    members[index] = u32(node)
    nodes.push(Node { block, index })
    blocks[block].end += 1
  }

  Partition { members, nodes, blocks }
}

fn Partition.members_of(self, block: u32) -> [u32] {
  @members[@blocks[block].start..@blocks[block].end]
}

// The node mustn't be marked already.
inline fn Partition.mark(edit self, node: u32) {
  Node { block, index } = @nodes[node]
  Block { start, marked_end, end } = @blocks[block]
  if end - start == 1 { return }
  if marked_end == start { @marked_blocks.push(block) }

  displaced = @members[marked_end]
  @members[index] = displaced
  @nodes[displaced].index = index
  @members[marked_end] = node
  @nodes[node].index = marked_end
  @blocks[block].marked_end = marked_end + 1
}

// Splits each block into its marked and unmarked nodes, and clears the marks. The smaller part is
// the one that gets a new number and becomes a splitter, so a node does so at most log n times.
fn Partition.split_marked(edit self, edit splitters: List<u32>) {
  while @marked_blocks.pop() is some(block) {
    Block { start, marked_end, end } = @blocks[block]
    if marked_end == end {
      @blocks[block].marked_end = start
      continue
    }

    marked = Block { start, marked_end: start, end: marked_end }
    unmarked = Block { start: marked_end, marked_end, end }
    is_mostly_marked = marked_end - start > end - marked_end
    (larger, smaller) = if is_mostly_marked { (marked, unmarked) } else { (unmarked, marked) }

    new_block = u32(@blocks.size)
    @blocks[block] = larger
    @blocks.push(smaller)
    for node in @members[smaller.start..smaller.end] { @nodes[node].block = new_block }
    splitters.push(new_block)
  }
}
