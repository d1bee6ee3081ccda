// Where things are in an image's bytes (FORMAT.md), and how to read one object in place.
import xxh

must not panic

pub const magic = "OBME"
pub const version = 1

// The header's fields.
pub const checksum_at = 4
pub const version_at = 8
pub const kind_at = 10
pub const size_at = 12
pub const root_at = 16
pub const base_checksum_at = 20  // In an edition.
pub const fingerprint_at = 20    // In a base.
pub const objects_at = 24
pub const header_size = 28

pub const max_image_size = 0xFFFF_FFFC
pub const max_links = 0xF_FFFF

// An object's links come after this many bytes.
pub const head_size = 8

// A CRC-32 can't see a change to a record that ends in a CRC-32 of its own. So a base's checksum
// also covers this hash of its contents, which makes it differ from every other base's.
pub fn fingerprint(base: [u8]) -> u32 {
  require base.size >= header_size

  xxh.xxh32(base[objects_at..])
}

pub table Kind | code: u16 | description: Str {
  whole        | 0         | "a whole image"
  base         | 1         | "a base"
  edition      | 2         | "an edition"
}

pub type Link = u32
pub const null: Link = 0

pub fn base_link(offset: u32) -> Link { offset | 1 }
pub fn is_in_base(link: Link) -> Bool { link % 2 == 1 }
pub fn offset_of(link: Link) -> Size { link - link % 2 }

// No two objects start in the same eight bytes, so a table with a cell for every eight bytes of an
// image can hold something about each object, and be indexed without a search.
pub fn cell_of(offset: u32) -> Size { offset / 8 }

pub data Marks { is_writable: Bool = false, has_identity: Bool = false }

pub type TypeNumber = Int where 0 <= it < 1024
pub type LinkCount = Int where 0 <= it <= max_links

// An object's first word, which has all that describes it but the size of its data.
pub fn tag_of(type_number: TypeNumber, marks: Marks, link_count: LinkCount) -> u32 {
  u32(link_count * 4096 + type_number * 4 + Int(marks.has_identity) * 2 + Int(marks.is_writable))
}

// One object, borrowed from its image.
pub type Object { pub readonly bytes: [u8] }
  claim @bytes.size >= head_size and @bytes.size == object_size(@bytes, 0)

// Returns none if the object would run past the end of the bytes.
pub inline fn object_at(bytes: [u8], at: Size) -> Object? {
  if at > bytes.size - head_size { return none }
  size = object_size(bytes, at)
  if size > bytes.size - at { return none }
  Object { bytes: bytes[at..at + size] }
}

fn object_size(bytes: [u8], at: Size) -> Size {
  require at + head_size <= bytes.size

  link_count = Int(bytes.load_le32(at) / 4096)
  data_words = (Int(bytes.load_le32(at + 4)) + 3) / 4
  head_size + 4 * (link_count + data_words)
}

pub fn Object.size(self) -> Size { @bytes.size }
pub fn Object.tag(self) -> u32 { @bytes.load_le32(0) }
pub fn Object.type_number(self) -> TypeNumber { Int(@tag() / 4 % 1024) }
pub fn Object.link_count(self) -> LinkCount { Int(@tag() / 4096) }

pub fn Object.marks(self) -> Marks {
  Marks { is_writable: @tag() % 2 == 1, has_identity: @tag() / 2 % 2 == 1 }
}

// Whether it's writable or identity-sensitive, and so must never be merged.
pub fn Object.is_marked(self) -> Bool { @tag() % 4 != 0 }

pub fn Object.link(self, position: Size) -> Link {
  require position < @link_count()

  @bytes.load_le32(head_size + 4 * position)
}

pub fn Object.links(self) -> List<Link> {
  @bytes[head_size..@data_start()].load_le32s(link => link)
}

pub fn Object.data(self) -> [u8] { @bytes[@data_start()..@data_end()] }
pub fn Object.padding(self) -> [u8] { @bytes[@data_end()..] }

fn Object.data_start(self) -> Size { head_size + 4 * @link_count() }
fn Object.data_end(self) -> Size { @data_start() + @bytes.load_le32(4) }

// Whether the two are the same in everything but where their links lead.
pub fn Object.has_contents_of(self, other: Object) -> Bool {
  @tag() == other.tag() and @data() == other.data()
}
