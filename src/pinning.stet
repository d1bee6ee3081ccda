// Finds the objects that --share pins to the base, however few editions use them.
import graph { Graph }
import parallel
import ./classes { Classes }
import ./image { Image }
import ./layout { null }

// Says of each class whether it's pinned. `is_named` has a flag for each type.
pub fn pinned_classes(originals: [Image], classes: Classes, is_named: [Bool]) -> List<Bool> {
  var is_pinned = List.filled(classes.count, false)
  if not is_named.has(true) { return is_pinned }

  pinned = parallel.filled_by(originals.size, input => {
    original = originals[input]
    named = original.starts.filter(at => {
      is_named[original.object(at).type_number()] and classes.of(input, at) is not none
    })

    shareable_from(original, named)
  })

  for input, offsets in pinned {
    for at in offsets {
      class = classes.of(input, at) else panic("what a reached object leads to is reached")
      is_pinned[class] = true
    }
  }

  is_pinned
}

const not_found: u32 = 0xFFFF_FFFF

// These objects and all that they lead to, apart from those that no base can hold: a marked one,
// and whatever leads to a marked one, since the base never points into an edition.
fn shareable_from(original: Image, take starts: List<u32>) -> List<u32> {
  // An object's node in the graph is its position in `found`, which `nodes` has for each cell.
  var found = starts, nodes = List.filled(original.cell_count(), not_found)
  for node, at in found { nodes[layout.cell_of(at)] = u32(node) }

  var links = Graph.new(), is_marked = List<Bool>()
  while found.get(links.node_count) is some(at) {
    object = original.object(at)
    for position in 0..object.link_count() {
      link = object.link(position)
      if link == null { continue }
      edit target = nodes[layout.cell_of(link)]
      if target == not_found {
        target = u32(found.size)
        found.push(link)
      }

      links.add(target)
    }

    links.end_node()
    is_marked.push(object.is_marked())
  }

  if is_marked.has(true) {
    is_held_back = links.ancestors(is_marked)
    found.retain(at => not is_held_back[nodes[layout.cell_of(at)]])
  }

  found
}
