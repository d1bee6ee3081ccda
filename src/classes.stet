// Sorts the objects of all the inputs, and of a kept base, into classes of equal ones.
//
// Two objects are equal if they have the same contents and their links lead to equal objects, and
// a marked object is equal only to itself. Most objects are acyclic, and their targets' classes are
// known first, so one lookup in a hash table settles each. The cyclic ones are grouped by the same
// lookup as far as it can tell, and then by partition refinement.
import parallel
import ./image { Image }
import ./layout { Link, Object, null }
import ./refine { Edge, Grouping }
import ./survey { Reached, Surveys }

pub type TooManyObjects {}

// Classes are numbered from 0, so these two numbers are free to stand for other things.
const no_class: u32 = 0xFFFF_FFFF
const null_class: u32 = 0xFFFF_FFFE

// A table has the class of the object in each of its image's cells.
pub type Classes { pub readonly count: Size, base_table: List<u32>, input_tables: List<List<u32>> }

// `input` is a position among the inputs. Returns none for an object that its root doesn't lead to.
pub inline fn Classes.of(self, input: Size, offset: u32) -> u32? {
  class = @input_tables[input][layout.cell_of(offset)]
  if class == no_class { none } else { class }
}

// Each of a kept base's objects has a class, even if no input uses it.
pub inline fn Classes.of_base(self, offset: u32) -> u32 { @base_table[layout.cell_of(offset)] }

// Each input is a whole image, or an edition of the base. Tests pass a small `object_limit`, to
// reach the limit cheaply.
pub fn classify(
  inputs: [Image],
  base: read Image? = none,
  object_limit: u32 = null_class,
) -> Classes {
  object_count = inputs.sum(input => input.starts.size) + (base?.starts.size else 0)
  if object_count >= object_limit { fail TooManyObjects {} }

  surveys = survey.survey_all(inputs, base)
  images = Images { inputs, base }
  var classes = Classes(images)
  cyclic = classes.settle_acyclic(images, surveys)
  classes.settle_cyclic(images, cyclic)
  classes
}

type Images { inputs: [Image], base: read Image? }

// An object, known by a link to it from the input at this position. As in any image, the link says
// whether the object is in the base, and then it doesn't matter which input that is.
type Place { input: u32, link: Link }

// For the base's own links, which never lead to an input.
const no_input: u32 = 0xFFFF_FFFF

inline fn Images.object(self, place: Place) -> Object {
  image = if layout.is_in_base(place.link) {
    @base else panic("only a base and its editions link into it")
  } else {
    @inputs[place.input]
  }

  image.object(layout.offset_of(place.link))
}

// No object has a class yet.
fn Classes.new(images: Images) -> Classes {
  Classes {
    count: 0,
    base_table: List.filled(images.base?.cell_count() else 0, no_class),
    input_tables: parallel.map(images.inputs, input => List.filled(input.cell_count(), no_class)),
  }
}

// The cyclic objects, grouped by all that's known of them without following a cycle.
type Cyclic { places: List<Place>, lookalikes: Grouping }

// What the lookups have found so far.
type Lookups {
  settled: Groups = Groups {},     // The marked and acyclic objects, whose groups are classes.
  lookalikes: Groups = Groups {},  // The cyclic ones.
  places: List<Place> = [],        // Each cyclic object,
  blocks: List<u32> = [],          // and its group of lookalikes.
}

// How many objects ahead to fetch the hash table's slots, which are read at random.
const prefetch_distance = 12

// The base goes first, since an object's targets have to be settled before it is.
fn Classes.settle_acyclic(edit self, images: Images, take surveys: Surveys) -> Cyclic {
  var lookups = Lookups {}
  @look_up(images, no_input, surveys.base, edit lookups)
  for input, reached in surveys.inputs { @look_up(images, u32(input), reached, edit lookups) }

  Lookups { settled, lookalikes, places, blocks } = take lookups
  @count = settled.examples.size
  Cyclic { places, lookalikes: Grouping { blocks, block_count: lookalikes.examples.size } }
}

fn Classes.look_up(
  edit self,
  images: Images,
  input: u32,
  reached: [Reached],
  edit lookups: Lookups,
) {
  edit settled = lookups.settled
  edit lookalikes = lookups.lookalikes
  for index, entry in reached {
    if reached.get(index + prefetch_distance) is some(ahead) {
      if ahead.nature == :cyclic {
        lookalikes.prefetch(ahead.hash)
      } else {
        settled.prefetch(ahead.hash)
      }
    }

    place = Place { input, link: entry.link }
    match entry.nature {
      :marked => @set(place, settled.add_alone(place))
      :acyclic => {
        class = settled.find_or_add(place, entry.hash, other => @look_alike(images, place, other))
        @set(place, class)
      }
      :cyclic => {
        lookups.blocks.push(
          lookalikes.find_or_add(place, entry.hash, other => @look_alike(images, place, other))
        )
        lookups.places.push(place)
      }
    }
  }
}

fn Classes.settle_cyclic(edit self, images: Images, take cyclic: Cyclic) {
  // Give each a class of its own at first, so that a link's class says which node it leads to.
  first = u32(@count)
  for node, place in cyclic.places { @set(place, first + u32(node)) }

  var edges = List<Edge>()
  for node, place in cyclic.places {
    object = images.object(place)
    for position in 0..object.link_count() {
      class = @of_target(place.input, object.link(position))
      if class != null_class and class >= first {
        edges.push(Edge { source: u32(node), position: u32(position), target: class - first })
      }
    }
  }

  refined = refine.refine(cyclic.lookalikes, edges)
  for node, place in cyclic.places { @set(place, first + refined.blocks[node]) }
  @count += refined.block_count
}

inline fn Classes.set(edit self, place: Place, class: u32) {
  cell = layout.cell_of(place.link)
  if layout.is_in_base(place.link) {
    @base_table[cell] = class
  } else {
    @input_tables[place.input][cell] = class
  }
}

inline fn Classes.of_target(self, input: u32, link: Link) -> u32 {
  if link == null { return null_class }
  cell = layout.cell_of(link)
  if layout.is_in_base(link) { @base_table[cell] } else { @input_tables[input][cell] }
}

// Cyclic targets have no class yet, so they all look alike here.
inline fn Classes.look_alike(self, images: Images, first: Place, second: Place) -> Bool {
  one = images.object(first)
  other = images.object(second)
  if not one.has_contents_of(other) { return false }
  for position in 0..one.link_count() {
    class = @of_target(first.input, one.link(position))
    if class != @of_target(second.input, other.link(position)) { return false }
  }

  true
}

// Numbered groups of objects, found by hash. A group is known by its first object, which stays in
// its image, so there are no keys to build or store as a Map would need.
type Groups {
  examples: List<Place> = [],
  slots: List<Slot> = List.filled(16, Slot {}),  // A power of two, and at most half full.
}

type Slot { hash: u32 = 0, group: u32 = no_class }

inline fn Groups.slot_at(self, probe: Size) -> Size { probe & (@slots.size - 1) }
inline fn Groups.prefetch(self, hash: u32) { @slots.prefetch(@slot_at(hash)) }

// Starts a group that nothing else will join.
fn Groups.add_alone(edit self, place: Place) -> u32 {
  @examples.push(place)
  u32(@examples.size - 1)
}

inline fn Groups.find_or_add(
  edit self,
  place: Place,
  hash: u32,
  is_like: fn(Place) -> Bool,
) -> u32 {
  if 2 * @examples.size >= @slots.size { @grow() }
  var at = @slot_at(hash)
  while @slots[at].group != no_class {
    slot = @slots[at]
    if slot.hash == hash and is_like(@examples[slot.group]) { return slot.group }
    at = @slot_at(at + 1)
  }

  group = @add_alone(place)
  @slots[at] = Slot { hash, group }
  group
}

fn Groups.grow(edit self) {
  for slot in replace(edit @slots, List.filled(2 * @slots.size, Slot {})) {
    if slot.group == no_class { continue }
    var at = @slot_at(slot.hash)
    while @slots[at].group != no_class { at = @slot_at(at + 1) }
    @slots[at] = slot
  }
}
