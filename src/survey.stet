// The first look at an input: which objects its root leads to, which of those lead to a cycle, and
// a hash of each. It needs nothing from the other inputs, so they're surveyed side by side. A kept
// base is surveyed before them, since they may link into it.
import parallel
import xxh
import ./image { Image }
import ./layout { Link, Object, null }

// A marked object is equal only to itself, so its links say nothing about what it equals, and a
// cycle through one doesn't count. An object is `cyclic` if it's on another cycle, or leads to one.
pub type Nature = marked | acyclic | cyclic

// Equal objects have the same nature and the same hash.
pub data Reached { link: Link, hash: u32, nature: Nature }

pub data Surveys {
  base: List<Reached>,  // This is empty if no base is kept.
  inputs: List<List<Reached>>,
}

// Each input is a whole image, or an edition of the base.
pub fn survey_all(inputs: [Image], base: read Image? = none) -> Surveys {
  kept = base else return Surveys { base: [], inputs: survey_inputs(inputs, []) }
  Walk { states, reached, .. } = walk_base(kept)
  Surveys { base: reached, inputs: survey_inputs(inputs, states) }
}

fn survey_inputs(inputs: [Image], base_states: [u64]) -> List<List<Reached>> {
  parallel.filled_by(inputs.size, n => survey(inputs[n], u64(n), base_states))
}

// A base has no root and no marked object, so every one of its objects is a place to start.
fn walk_base(base: Image) -> Walk {
  var walk = Walk(base, 0, [])
  for at in base.starts {
    walk.enter(base, layout.base_link(at))
    walk.finish_path(base)
  }

  walk
}

// Lists the objects that the root leads to. An unmarked one comes after all the marked and acyclic
// objects that it links to. Give each input its own `seed`, to scatter their marked objects.
// The walk stops at a link into the base, and takes that object's state from `base_states`.
pub fn survey(input: Image, seed: u64, base_states: [u64] = []) -> List<Reached> {
  require input.kind != :base

  var walk = Walk(input, seed, base_states)
  walk.enter(input, input.root())
  walk.finish_path(input)
  while walk.marked_to_explore.pop() is some(at) {
    object = input.object(at)
    for position in 0..object.link_count() {
      walk.enter(input, object.link(position))
      walk.finish_path(input)
    }
  }

  take walk.reached
}

// An object's state is one of these, or else its hash, which is odd.
const unseen: u64 = 0
const on_path_or_cyclic: u64 = 2

// A depth-first walk, with a stack of its own since a chain of links can be millions long.
type Walk {
  seed: u64,
  is_edition: Bool,
  states: List<u64>,   // By cell.
  base_states: [u64],  // The same for an edition's base, in which nothing is unseen.
  path: List<Step> = [],
  marked_to_explore: List<u32> = [],
  reached: List<Reached> = [],
}

type Step { link: Link, next_position: u32 = 0 }

fn Walk.new(image: Image, seed: u64, base_states: [u64]) -> Walk {
  states = List.filled(image.cell_count(), unseen)
  var walk = Walk { seed, is_edition: image.kind == :edition, states, base_states }
  walk.reached.reserve(image.starts.size)
  walk
}

inline fn Walk.state_of(self, link: Link) -> u64 {
  cell = layout.cell_of(link)
  if @is_edition and layout.is_in_base(link) { @base_states[cell] } else { @states[cell] }
}

// Begins on the link's object, unless it has been seen.
inline fn Walk.enter(edit self, image: Image, link: Link) {
  if link == null or @state_of(link) != unseen { return }
  offset = u32(layout.offset_of(link))
  if image.object(offset).is_marked() {
    @record(link, mix(0, (@seed << 32) | offset), :marked)
    @marked_to_explore.push(offset)
  } else {
    @states[layout.cell_of(link)] = on_path_or_cyclic
    @path.push(Step { link })
  }
}

fn Walk.finish_path(edit self, image: Image) {
  while @path.pop() is some(step) { @resume(image, step) }
}

// Enters the object's next unseen target, or finishes the object if there's none.
inline fn Walk.resume(edit self, image: Image, step: Step) {
  object = image.object(layout.offset_of(step.link))
  for position in Int(step.next_position)..object.link_count() {
    link = object.link(position)
    if link != null and @state_of(link) == unseen {
      @path.push(Step { ..step, next_position: u32(position + 1) })
      @enter(image, link)
      return
    }
  }

  @finish(step.link, object)
}

// All cyclic targets hash alike, since which of them are equal isn't known yet.
inline fn Walk.finish(edit self, link: Link, object: Object) {
  var hash = xxh.xxh64(object.data(), object.tag()), nature = Nature.acyclic
  for position in 0..object.link_count() {
    target = object.link(position)
    state = if target == null { 0 } else { @state_of(target) }
    if state == on_path_or_cyclic { nature = :cyclic }
    hash = mix(hash, state)
  }

  @record(link, hash, nature)
}

inline fn Walk.record(edit self, link: Link, hash: u64, nature: Nature) {
  if nature != :cyclic { @states[layout.cell_of(link)] = hash | 1 }
  @reached.push(Reached { link, hash: u32(hash >> 32), nature })
}

fn mix(hash: u64, word: u64) -> u64 {
  product = (hash ^ word.rotate_left(29)) *% 0x9E37_79B9_7F4A_7C15
  (product ^ (product >> 32)) *% 0xD6E8_FEB8_6659_FD93
}
