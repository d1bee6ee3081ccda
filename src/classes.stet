// Sorts the objects of all the editions into classes of equal ones.
//
// Two objects are equal if they have the same contents and their links lead to equal objects, and
// a marked object is equal only to itself. Most objects are acyclic, and their targets' classes are
// known first, so one lookup in a hash table settles each. The cyclic ones are grouped by the same
// lookup as far as it can tell, and then by partition refinement.
import parallel
import ./image { Image }
import ./layout { Link, null }
import ./refine { Edge, Grouping }
import ./survey { Reached }

pub type TooManyObjects {}

// Classes are numbered from 0, so these two numbers are free to stand for other things.
const no_class: u32 = 0xFFFF_FFFF
const null_class: u32 = 0xFFFF_FFFE

pub type Classes {
  pub readonly count: Size,
  tables: List<List<u32>>,  // For each edition, the class of the object in each cell.
}

// Returns none for an object that its edition's root doesn't lead to.
pub inline fn Classes.of(self, edition: Size, offset: u32) -> u32? {
  class = @tables[edition][layout.cell_of(offset)]
  if class == no_class { none } else { class }
}

// The images are whole, or else the first is a base, and the rest are whole or editions of it. All
// of a base's objects get a class. Tests pass a small `object_limit`, to reach the limit cheaply.
pub fn classify(editions: [Image], object_limit: u32 = null_class) -> Classes {
  if editions.sum(edition => edition.starts.size) >= object_limit { fail TooManyObjects {} }
  surveys = survey.survey_all(editions)
  tables = parallel.map(editions, edition => List.filled(edition.cell_count(), no_class))

  var classes = Classes { count: 0, tables }
  cyclic = classes.settle_acyclic(editions, surveys)
  classes.settle_cyclic(editions, cyclic)
  classes
}

type Place { edition: u32, offset: u32 }

// The cyclic objects, grouped by all that's known of them without following a cycle.
type Cyclic { places: List<Place>, lookalikes: Grouping }

// How many objects ahead to fetch the hash table's slots, which are read at random.
const prefetch_distance = 12

fn Classes.settle_acyclic(
  edit self,
  editions: [Image],
  take surveys: List<List<Reached>>,
) -> Cyclic {
  var settled = Groups {}, lookalikes = Groups {}
  var places = List<Place>(), blocks = List<u32>()
  for edition, reached in surveys {
    for index, entry in reached {
      if reached.get(index + prefetch_distance) is some(ahead) {
        if ahead.nature == :cyclic {
          lookalikes.prefetch(ahead.hash)
        } else {
          settled.prefetch(ahead.hash)
        }
      }

      place = Place { edition: u32(edition), offset: entry.offset }
      match entry.nature {
        :marked => @set(place, settled.add_alone(place))
        :acyclic => {
          class =
            settled.find_or_add(place, entry.hash, other => @look_alike(editions, place, other))
          @set(place, class)
        }
        :cyclic => {
          blocks.push(
            lookalikes.find_or_add(place, entry.hash, other => @look_alike(editions, place, other))
          )
          places.push(place)
        }
      }
    }
  }

  @count = settled.examples.size
  Cyclic { places, lookalikes: Grouping { blocks, block_count: lookalikes.examples.size } }
}

fn Classes.settle_cyclic(edit self, editions: [Image], take cyclic: Cyclic) {
  // Give each a class of its own at first, so that a link's class says which node it leads to.
  first = u32(@count)
  for node, place in cyclic.places { @set(place, first + u32(node)) }

  var edges = List<Edge>()
  for node, place in cyclic.places {
    object = editions[place.edition].object(place.offset)
    for position in 0..object.link_count() {
      class = @of_target(place.edition, object.link(position))
      if class != null_class and class >= first {
        edges.push(Edge { source: u32(node), position: u32(position), target: class - first })
      }
    }
  }

  refined = refine.refine(cyclic.lookalikes, edges)
  for node, place in cyclic.places { @set(place, first + refined.blocks[node]) }
  @count += refined.block_count
}

inline fn Classes.set(edit self, place: Place, class: u32) {
  @tables[place.edition][layout.cell_of(place.offset)] = class
}

inline fn Classes.of_target(self, edition: u32, link: Link) -> u32 {
  if link == null { return null_class }
  @tables[if layout.is_in_base(link) { 0 } else { edition }][layout.cell_of(link)]
}

// Cyclic targets have no class yet, so they all look alike here.
inline fn Classes.look_alike(self, editions: [Image], first: Place, second: Place) -> Bool {
  one = editions[first.edition].object(first.offset)
  other = editions[second.edition].object(second.offset)
  if not one.has_contents_of(other) { return false }
  for position in 0..one.link_count() {
    class = @of_target(first.edition, one.link(position))
    if class != @of_target(second.edition, other.link(position)) { return false }
  }

  true
}

// Numbered groups of objects, found by hash. A group is known by its first object, which stays in
// its image, so there are no keys to build or store as a Map would need.
type Groups {
  examples: List<Place> = [],
  slots: List<Slot> = List.filled(16, Slot {}),  // A power of two, and at most half full.
}

type Slot { hash: u32 = 0, group: u32 = no_class }

inline fn Groups.slot_at(self, probe: Size) -> Size { probe & (@slots.size - 1) }
inline fn Groups.prefetch(self, hash: u32) { @slots.prefetch(@slot_at(hash)) }

// Starts a group that nothing else will join.
fn Groups.add_alone(edit self, place: Place) -> u32 {
  @examples.push(place)
  u32(@examples.size - 1)
}

inline fn Groups.find_or_add(
  edit self,
  place: Place,
  hash: u32,
  is_like: fn(Place) -> Bool,
) -> u32 {
  if 2 * @examples.size >= @slots.size { @grow() }
  var at = @slot_at(hash)
  while @slots[at].group != no_class {
    slot = @slots[at]
    if slot.hash == hash and is_like(@examples[slot.group]) { return slot.group }
    at = @slot_at(at + 1)
  }

  group = @add_alone(place)
  @slots[at] = Slot { hash, group }
  group
}

fn Groups.grow(edit self) {
  for slot in replace(edit @slots, List.filled(2 * @slots.size, Slot {})) {
    if slot.group == no_class { continue }
    var at = @slot_at(slot.hash)
    while @slots[at].group != no_class { at = @slot_at(at + 1) }
    @slots[at] = slot
  }
}
