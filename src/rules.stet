// The rules that claims refer to. They're stated on an image's bytes, in format.stet's terms, and
// call none of the code that they judge.
import ./format {
  byte, checksum, data_start, link, link_count, marks, named_base, type_number, word,
}
import ./image { Image }
import ./schema { ObjectType }

pub spec fn root(image: Image) -> Int { word(image.bytes, 16) }

pub spec fn is_start(image: Image, at: Int) -> Bool {
  any start in image.starts { start == at }
}

// A link in `image` lands on the start of an object, and one in a base lands in the base.
pub spec fn lands(image: Image, base: Image, target: Int) -> Bool {
  if target % 2 == 1 {
    image.kind != :whole and is_start(base, target - 1)
  } else {
    image.kind != :base and is_start(image, target)
  }
}

// The bytes of the image that a link points into.
pub spec fn holder(image: Image, base: Image, target: Int) -> [u8] {
  if target % 2 == 1 { base.bytes } else { image.bytes }
}

pub spec fn offset(target: Int) -> Int { target - target % 2 }

pub spec fn slot_takes(declared: ObjectType, position: Int, found: Int) -> Bool {
  slot = if declared.is_list and position >= declared.slots.size {
    declared.slots.size - 1
  } else {
    position
  }

  0 <= slot < declared.slots.size
    and (declared.slots[slot] == 0xFFFF_FFFF or declared.slots[slot] == found)
}

pub spec fn link_is_sound(image: Image, base: Image, at: Int, position: Int) -> Bool {
  number = type_number(image.bytes, at)
  target = link(image.bytes, at, position)
  found = type_number(holder(image, base, target), offset(target))
  target == 0
    or (lands(image, base, target)
      and 0 <= number < base.types.size
      and slot_takes(base.types[number], position, found))
}

// The object's type exists, and takes as many links as the object has.
pub spec fn has_its_shape(bytes: [u8], at: Int, types: [ObjectType]) -> Bool {
  declared = types.get(type_number(bytes, at)) else return false
  count = link_count(bytes, at)
  if declared.is_list { count >= declared.slots.size - 1 } else { count == declared.slots.size }
}

pub spec fn object_is_sound(image: Image, base: Image, at: Int) -> Bool {
  has_its_shape(image.bytes, at, base.types)
    and (image.kind != :base or marks(image.bytes, at) == 0)
    and every position in 0..link_count(image.bytes, at) {
      link_is_sound(image, base, at, position)
    }
}

// Every object has its type's shape, and every link is null or lands on the start of an object of
// the right type. If this is a base, its links stay inside it and it has no marked object.
pub spec fn is_sound(image: Image, base: Image) -> Bool {
  (root(image) == 0 or lands(image, base, root(image)))
    and every at in image.starts { object_is_sound(image, base, at) }
}

// All that FORMAT.md asks of each kind of image, beyond what the claims on Image say of every one.
pub spec fn is_whole(image: Image) -> Bool {
  opaque
  image.kind == :whole and named_base(image.bytes) == 0 and is_sound(image, image)
}

pub spec fn is_base(image: Image) -> Bool {
  opaque
  image.kind == :base
    and format.fingerprint_fits(image.bytes)
    and root(image) == 0
    and is_sound(image, image)
}

pub spec fn is_edition_of(image: Image, base: Image) -> Bool {
  image.kind == :edition
    and base.kind == :base
    and named_base(image.bytes) == checksum(base.bytes)
    and image.types.size == 0
    and is_sound(image, base)
}

// The two objects have the same type, marks, number of links and data.
pub spec fn same_contents(bytes: [u8], at: Int, other: [u8], other_at: Int) -> Bool {
  word(bytes, at) == word(other, other_at)
    and word(bytes, at + 4) == word(other, other_at + 4)
    and every i in 0..word(bytes, at + 4) {
      byte(bytes, data_start(bytes, at) + i) == byte(other, data_start(other, other_at) + i)
    }
}

// The link that a reader holds after starting at the root, and following the link at each of these
// positions in turn. It's null if one of them is null or doesn't exist.
pub spec fn reach(image: Image, base: Image, path: [Int]) -> Int {
  if path.size == 0 { return root(image) }
  from = reach(image, base, path[..path.size - 1])
  position = path[path.size - 1]
  bytes = holder(image, base, from)
  if from == 0 or not 0 <= position < link_count(bytes, offset(from)) { return 0 }
  link(bytes, offset(from), position)
}

pub spec fn path_reads_the_same(original: Image, edition: Image, base: Image, path: [Int]) -> Bool {
  before = reach(original, original, path)
  after = reach(edition, base, path)
  if before == 0 or after == 0 { return before == after }
  same_contents(original.bytes, before, holder(edition, base, after), offset(after))
}

// If one path leads to a marked object, the other leads to that very object in the edition exactly
// when it did in the original. So the object has been neither merged nor split.
pub spec fn paths_keep_identity(
  original: Image,
  edition: Image,
  base: Image,
  path: [Int],
  other: [Int],
) -> Bool {
  before = reach(original, original, path)
  before == 0
    or marks(original.bytes, before) == 0
    or (before == reach(original, original, other))
      == (reach(edition, base, path) == reach(edition, base, other))
}

pub spec fn reads_the_same(original: Image, edition: Image, base: Image) -> Bool {
  original.types == base.types
    and (every path: [Int] { path_reads_the_same(original, edition, base, path) })
    and every path: [Int], other: [Int] {
      paths_keep_identity(original, edition, base, path, other)
    }
}

// This is a good edition of that very base, and a reader can't tell it from the original.
pub spec fn stands_for(original: Image, edition: Image, base: Image) -> Bool {
  opaque
  is_edition_of(edition, base) and reads_the_same(original, edition, base)
}
