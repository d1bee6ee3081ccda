// The first look at an edition: which objects its root leads to, which of those lead to a cycle,
// and a hash of each. It needs nothing from the other editions, so they're surveyed side by side.
import parallel
import xxh
import ./image { Image }
import ./layout { Link, Object, null }

// A marked object is equal only to itself, so its links say nothing about what it equals, and a
// cycle through one doesn't count. An object is `cyclic` if it's on another cycle, or leads to one.
pub type Nature = marked | acyclic | cyclic

// Equal objects have the same nature and the same hash.
pub data Reached { offset: u32, hash: u32, nature: Nature }

pub fn survey_all(editions: [Image]) -> List<List<Reached>> {
  parallel.filled_by(editions.size, n => survey(editions[n], u64(n)))
}

// Lists the objects that the root leads to. An unmarked one comes after all the marked and acyclic
// objects that it links to. Give each edition its own `seed`, to scatter their marked objects.
pub fn survey(edition: Image, seed: u64) -> List<Reached> {
  require edition.kind == :whole

  var walk = Walk { seed, states: List.filled(edition.cell_count(), unseen) }
  walk.reached.reserve(edition.starts.size)
  walk.enter(edition, edition.root())
  walk.finish_path(edition)
  while walk.marked_to_explore.pop() is some(at) {
    object = edition.object(at)
    for position in 0..object.link_count() {
      walk.enter(edition, object.link(position))
      walk.finish_path(edition)
    }
  }

  take walk.reached
}

// An object's state is one of these, or else its hash, which is odd.
const unseen: u64 = 0
const on_path_or_cyclic: u64 = 2

// A depth-first walk, with a stack of its own since a chain of links can be millions long.
type Walk {
  seed: u64,
  states: List<u64>,  // By cell.
  path: List<Step> = [],
  marked_to_explore: List<u32> = [],
  reached: List<Reached> = [],
}

type Step { offset: u32, next_position: u32 = 0 }

// Begins on the link's object, unless it has been seen.
inline fn Walk.enter(edit self, edition: Image, link: Link) {
  if link == null or @states[layout.cell_of(link)] != unseen { return }
  if edition.object(link).is_marked() {
    @record(link, mix(0, (@seed << 32) | link), :marked)
    @marked_to_explore.push(link)
  } else {
    @states[layout.cell_of(link)] = on_path_or_cyclic
    @path.push(Step { offset: link })
  }
}

fn Walk.finish_path(edit self, edition: Image) {
  while @path.pop() is some(step) { @resume(edition, step) }
}

// Enters the object's next unseen target, or finishes the object if there's none.
inline fn Walk.resume(edit self, edition: Image, step: Step) {
  object = edition.object(step.offset)
  for position in Int(step.next_position)..object.link_count() {
    link = object.link(position)
    if link != null and @states[layout.cell_of(link)] == unseen {
      @path.push(Step { ..step, next_position: u32(position + 1) })
      @enter(edition, link)
      return
    }
  }

  @finish(step.offset, object)
}

// All cyclic targets hash alike, since which of them are equal isn't known yet.
inline fn Walk.finish(edit self, offset: u32, object: Object) {
  var hash = xxh.xxh64(object.data(), object.tag()), nature = Nature.acyclic
  for position in 0..object.link_count() {
    link = object.link(position)
    state = if link == null { 0 } else { @states[layout.cell_of(link)] }
    if state == on_path_or_cyclic { nature = :cyclic }
    hash = mix(hash, state)
  }

  @record(offset, hash, nature)
}

inline fn Walk.record(edit self, offset: u32, hash: u64, nature: Nature) {
  if nature != :cyclic { @states[layout.cell_of(offset)] = hash | 1 }
  @reached.push(Reached { offset, hash: u32(hash >> 32), nature })
}

fn mix(hash: u64, word: u64) -> u64 {
  product = (hash ^ word.rotate_left(29)) *% 0x9E37_79B9_7F4A_7C15
  (product ^ (product >> 32)) *% 0xD6E8_FEB8_6659_FD93
}
