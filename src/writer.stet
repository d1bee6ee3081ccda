// Lays out a new image, an object at a time.
import crc
import ./layout { Kind, Link, Marks, Object, TypeNumber }
import ./schema { ObjectType }

pub data TooLarge {}

TooLarge is Shown {
  fn text(self) -> LogLine { "an image has to be smaller than 4 GiB" }
}

pub type Writer { kind: Kind, bytes: List<u8>, max_size: Size }

// Tests pass a small `max_size`, to reach the limit cheaply.
pub fn Writer.new(
  kind: Kind,
  types: [ObjectType],
  max_size: Size = layout.max_image_size,
) -> Writer {
  var bytes = List.filled(layout.header_size, u8(0))
  bytes[..layout.magic.size].copy_from(layout.magic)
  bytes.store_le16(layout.version_at, layout.version)
  bytes.store_le16(layout.kind_at, kind.code)
  bytes.extend(schema.encode(types) else fail TooLarge {})
  bytes.store_le32(layout.objects_at, u32.of(bytes.size) else fail TooLarge {})
  Writer { kind, bytes, max_size }
}

// Where the next object will start.
pub fn Writer.offset(self) -> Size { @bytes.size }

// Adds an object whose links are null until they're set.
pub fn Writer.add(
  edit self,
  type_number: TypeNumber,
  marks: Marks,
  link_count: layout.LinkCount,
  contents: [u8],
) {
  @bytes.put_le32(layout.tag_of(type_number, marks, link_count))
  @bytes.put_le32(u32.of(contents.size) else fail TooLarge {})
  @bytes.grow_by(4 * link_count, 0)
  @bytes.extend(contents)
  @bytes.grow_to(@bytes.size.round_up(4), 0)
  if @bytes.size > @max_size { fail TooLarge {} }
}

// Adds an object with the same contents and null links, and returns its offset.
pub fn Writer.add_like(edit self, object: Object) -> u32 {
  offset = @offset()
  @add(object.type_number(), object.marks(), object.link_count(), object.data())
  u32(offset)
}

pub fn Writer.set_link(edit self, object_offset: Size, position: Size, link: Link) {
  @bytes.store_le32(object_offset + layout.head_size + 4 * position, link)
}

pub fn Writer.finish(take self, root: Link, base_checksum: u32 = 0) -> List<u8> {
  var bytes = take @bytes
  bytes.store_le32(layout.size_at, u32.of(bytes.size) else fail TooLarge {})
  bytes.store_le32(layout.root_at, root)
  if @kind == :base {
    bytes.store_le32(layout.fingerprint_at, layout.fingerprint(bytes))
  } else {
    bytes.store_le32(layout.base_checksum_at, base_checksum)
  }

  bytes.store_le32(layout.checksum_at, crc.crc32(0, bytes[layout.version_at..]))
  bytes
}
