// Opens images. This is the only way to get an Image, so each one's links have all been checked.
import crc
import ./format
import ./layout { Kind, Link, Object }
import ./rules
import ./schema { ObjectType }

must only panic explicitly

// The claims are what FORMAT.md asks of every file, and they fix each field from the bytes. So in a
// claim, `every image: Image` means every file that's laid out correctly, whatever its links are.
pub type Image {
  pub readonly bytes: List<u8>,
  pub readonly kind: Kind,
  pub readonly types: List<ObjectType>,
  pub readonly starts: List<u32>,  // The offset of each object, in order.
  is_start: List<Bool>,            // For each four bytes, whether an object starts there.
} where bytes.size >= layout.header_size
  claim format.is_intact(@bytes) and format.has_kind(@bytes, @kind)
  claim format.has_types(@bytes, @types)
  claim format.are_end_to_end(@bytes, @starts, @bytes.size)
  claim every start in @starts { format.is_object(@bytes, start) }
  claim @is_start.size == @bytes.size / 4
  claim every start in @starts { @is_start.get(start / 4) == true }
  claim every word in 0..@is_start.size {
    if @is_start[word] {
      any start in @starts { start == 4 * word }
    }
  }

// A Size here is the offset of the object that's at fault.
pub type Damage =
  | not_an_image
  | unknown_version
  | wrong_size
  | wrong_checksum
  | wrong_fingerprint
  | bad_header
  | bad_types
  | wrong_kind(found: Kind, wanted: Kind)
  | wrong_base
  | bad_root
  | bad_object(Size)
  | wrong_shape(Size)
  | marked_in_base(Size)
  | bad_link(Size, position: Size)

Damage is Shown {
  fn text(self) -> Text {
    match self {
      :not_an_image => "this isn't an image"
      :unknown_version => "the image is in an unknown version of the format"
      :wrong_size => "the file's size isn't the one in its header"
      :wrong_checksum => "the checksum is wrong, so the image is damaged"
      :wrong_fingerprint => "the fingerprint is wrong, so the base is damaged"
      :bad_header => "the header is malformed"
      :bad_types => "the type table is malformed"
      :wrong_kind(found, wanted) => "this is {found.description}, not {wanted.description}"
      :wrong_base => "this edition was made for another base"
      :bad_root => "the root doesn't lead to the start of an object"
      :bad_object(at) => "the object at {at} is cut short or badly padded"
      :wrong_shape(at) => "the object at {at} has an unknown type or the wrong number of links"
      :marked_in_base(at) => "the object at {at} is marked, so it can't be in a base"
      :bad_link(at, position) =>
        "link {position} of the object at {at} doesn't lead to an object of the right type"
    }
  }
}

// The kind that the header gives, before anything has been checked.
pub fn declared_kind(bytes: [u8]) -> Kind? {
  code = try bytes.le16(layout.kind_at)
  Kind.all.first_where(kind => kind.code == code)
}

// The kind of a file that begins as a base or an edition does, whatever comes after that.
pub fn shipped_kind(header: [u8]) -> Kind? {
  // No good base or edition is missed, and no good whole image is taken for one.
  claim every image: Image {
    if header == image.bytes[..28] {
      result == if image.kind == :whole { none } else { image.kind }
    }
  }

  if not header.starts_with(layout.magic) { return none }
  kind = try declared_kind(header)
  if kind == :whole { none } else { kind }
}

pub fn open_whole(take bytes: List<u8>) -> Image fails Damage {
  claim never panics
  claim if succeeds { result.bytes == old bytes and rules.is_whole(result) }

  // No good image is refused.
  claim every image: Image {
    if image.bytes == old bytes and rules.is_whole(image) { succeeds }
  }

  whole = frame(bytes, :whole)
  if whole.base_checksum() != 0 { fail :bad_header }
  check_links(whole, whole)
  whole
}

pub fn open_base(take bytes: List<u8>) -> Image fails Damage {
  claim never panics
  claim if succeeds { result.bytes == old bytes and rules.is_base(result) }
  claim every image: Image {
    if image.bytes == old bytes and rules.is_base(image) { succeeds }
  }

  base = frame(bytes, :base)
  if base.root() != layout.null { fail :bad_header }
  fingerprint = base.bytes.load_le32(layout.fingerprint_at)
  if fingerprint != 0 and fingerprint != layout.fingerprint(base.bytes) { fail :wrong_fingerprint }
  check_links(base, base)
  base
}

pub fn open_edition(take bytes: List<u8>, base: Image) -> Image fails Damage {
  claim never panics
  claim if succeeds {
    result.bytes == old bytes and rules.is_edition_of(result, base)
  }

  claim every image: Image {
    if image.bytes == old bytes and rules.is_edition_of(image, base) { succeeds }
  }

  if base.kind != :base { fail :wrong_kind(base.kind, :base) }
  edition = frame(bytes, :edition)
  if edition.base_checksum() != base.checksum() { fail :wrong_base }
  if not edition.types.is_empty() { fail :bad_types }
  check_links(edition, base)
  edition
}

pub fn Image.root(self) -> Link { @bytes.load_le32(layout.root_at) }
pub fn Image.cell_count(self) -> Size { @bytes.size / 8 }
pub fn Image.checksum(self) -> u32 { @bytes.load_le32(layout.checksum_at) }
fn Image.base_checksum(self) -> u32 { @bytes.load_le32(layout.base_checksum_at) }

// Returns none unless an object starts at that offset.
pub inline fn Image.find(self, at: Size) -> Object? {
  claim (result is not none) == rules.is_start(self, at)

  if at % 4 != 0 or @is_start.get(at / 4) != true { return none }
  layout.object_at(@bytes, at)
}

// Returns the object that a link in this image leads to, or none if the link is null or bad. An
// image that isn't an edition is its own `base`.
pub inline fn Image.follow(self, link: Link, base: Image) -> Object? {
  claim (result is not none) == rules.lands(self, base, link)

  if layout.is_in_base(link) {
    if @kind == :whole { none } else { base.find(layout.offset_of(link)) }
  } else {
    if @kind == :base { none } else { @find(layout.offset_of(link)) }
  }
}

// The object at an offset that is known to be a start, such as a checked link's. This is quicker
// than `find`.
pub inline fn Image.object(self, at: Size) -> Object {
  layout.object_at(@bytes, at) else panic("an object starts here")
}

// Checks the header, and finds where each object starts.
fn frame(take bytes: List<u8>, kind: Kind) -> Image fails Damage {
  claim if succeeds { result.bytes == old bytes and result.kind == kind }
  claim every image: Image {
    if image.bytes == old bytes and image.kind == kind {
      succeeds and result.types == image.types and result.starts == image.starts
    }
  }

  if bytes.size < layout.header_size or not bytes.starts_with(layout.magic) { fail :not_an_image }
  if bytes.load_le16(layout.version_at) != layout.version { fail :unknown_version }
  if bytes.load_le32(layout.size_at) != bytes.size { fail :wrong_size }
  checksum = crc.crc32(0, bytes[layout.version_at..])
  if bytes.load_le32(layout.checksum_at) != checksum { fail :wrong_checksum }

  found = declared_kind(bytes) else fail :bad_header
  if found != kind { fail :wrong_kind(found, kind) }

  var at: Size = bytes.load_le32(layout.objects_at)
  if not layout.header_size <= at <= bytes.size or at % 4 != 0 { fail :bad_header }
  types = schema.decode(bytes[layout.header_size..at]) else fail :bad_types

  var starts = List<u32>(), is_start = List.filled(bytes.size / 4, false)
  while at < bytes.size {
    invariant at <= bytes.size and at % 4 == 0 and format.are_end_to_end(bytes, starts, at)
    invariant every image: Image {
      if image.bytes == bytes { starts.is_prefix_of(image.starts) }
    }

    // There's only one way to cut a file into objects, so a good one has its next object here.
    prove every image: Image {
      if image.bytes == bytes {
        image.starts.get(starts.size) == at and format.is_object(bytes, at)
      }
    }

    object = layout.object_at(bytes, at) else fail :bad_object(at)
    if object.padding().any(byte => byte != 0) { fail :bad_object(at) }
    starts.push(u32(at))
    is_start[at / 4] = true
    at += object.size()
  }

  Image { bytes, kind, types, starts, is_start }
}

fn check_links(image: Image, base: Image) fails Damage {
  claim succeeds == rules.is_sound(image, base)

  root = image.root()
  if root != layout.null and image.follow(root, base) is none { fail :bad_root }
  for at in image.starts { check_object(image, base, at) }
}

inline fn check_object(image: Image, base: Image, at: Size) fails Damage {
  proved require rules.is_start(image, at)
  claim succeeds == rules.object_is_sound(image, base, at)

  object = image.find(at) else fail :bad_object(at)
  declared = base.types.get(object.type_number()) else fail :wrong_shape(at)
  if not declared.allows_link_count(object.link_count()) { fail :wrong_shape(at) }
  if image.kind == :base and object.is_marked() { fail :marked_in_base(at) }
  for position in 0..object.link_count() {
    invariant every earlier in 0..position { rules.link_is_sound(image, base, at, earlier) }

    link = object.link(position)
    prove link == format.link(image.bytes, at, position)
    if link == layout.null { continue }
    target = image.follow(link, base) else fail :bad_link(at, position)

    prove rules.link_is_sound(image, base, at, position)
      == declared.allows_target(position, target.type_number())
    if not declared.allows_target(position, target.type_number()) { fail :bad_link(at, position) }
  }
}
