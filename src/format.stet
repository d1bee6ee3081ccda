// FORMAT.md's layout of one file, for claims to refer to. The numbers are written out again, and
// not taken from layout.stet, so that a slip there can't change both the code and what judges it.
import crc
import xxh
import ./layout { Kind }
import ./schema { ObjectType }

pub spec fn byte(bytes: [u8], at: Int) -> Int {
  if 0 <= at < bytes.size { Int(bytes[at]) } else { 0 }
}

pub spec fn word(bytes: [u8], at: Int) -> Int {
  if 0 <= at <= bytes.size - 4 { Int(bytes.load_le32(at)) } else { 0 }
}

pub spec fn are_zeros(bytes: [u8], from: Int, to: Int) -> Bool {
  every at in from..to { byte(bytes, at) == 0 }
}

// The header's fields.
pub spec fn checksum(bytes: [u8]) -> Int { word(bytes, 4) }
pub spec fn named_base(bytes: [u8]) -> Int { word(bytes, 20) }

// The file has the format's magic and version, and the size and the checksum that its header gives.
pub spec fn is_intact(bytes: [u8]) -> Bool {
  bytes.size >= 28
    and bytes[..4] == "OBME".bytes
    and bytes.load_le16(8) == 1
    and word(bytes, 12) == bytes.size
    and checksum(bytes) == crc.crc32_of(0, bytes[8..])
}

// A base has either no fingerprint, or that of its contents.
pub spec fn fingerprint_fits(bytes: [u8]) -> Bool {
  bytes.size >= 28 and (word(bytes, 20) == 0 or word(bytes, 20) == xxh.xxh32_spec(bytes[24..], 0))
}

pub spec fn has_kind(bytes: [u8], kind: Kind) -> Bool {
  bytes.size >= 28
    and bytes.load_le16(10) == match kind {
      :whole => 0
      :base => 1
      :edition => 2
    }
}

// The parts of the entry at an offset in a type table.
pub spec fn name_start(table: [u8], at: Int) -> Int { at + 12 + 4 * word(table, at + 4) }
pub spec fn name_end(table: [u8], at: Int) -> Int { name_start(table, at) + word(table, at) }

pub spec fn entry_end(table: [u8], at: Int) -> Int {
  name_start(table, at) + (word(table, at) + 3) / 4 * 4
}

// Where the entry of the type with this number starts.
pub spec fn entry_start(table: [u8], number: Int) -> Int {
  claim result % 4 == 0

  if number <= 0 { 4 } else { entry_end(table, entry_start(table, number - 1)) }
}

// The entry at this offset spells out this type.
pub spec fn is_entry_of(table: [u8], at: Int, declared: ObjectType) -> Bool {
  0 <= at
    and entry_end(table, at) <= table.size
    and word(table, at + 4) == declared.slots.size
    and word(table, at + 8) == Int(declared.is_list)
    and (every i in 0..declared.slots.size { declared.slots[i] == word(table, at + 12 + 4 * i) })
    and declared.name.bytes == table[name_start(table, at)..name_end(table, at)]
    and are_zeros(table, name_end(table, at), entry_end(table, at))
}

pub spec fn is_valid_type(declared: ObjectType, type_count: Int) -> Bool {
  declared.name.size > 0
    and (every c in declared.name.bytes { c is 'a'..='z' | 'A'..='Z' | '0'..='9' | '_' })
    and every slot in declared.slots { slot == 0xFFFF_FFFF or slot < type_count }
}

// The table has these types, in order, and nothing else.
pub spec fn is_table_of(table: [u8], types: [ObjectType]) -> Bool {
  word(table, 0) == types.size
    and types.size <= 1024
    and entry_start(table, types.size) == table.size
    and every n in 0..types.size {
      is_entry_of(table, entry_start(table, n), types[n])
        and is_valid_type(types[n], types.size)
        and every earlier in 0..n { types[earlier].name != types[n].name }
    }
}

// An image's table lies between its header and its objects.
pub spec fn has_types(bytes: [u8], types: [ObjectType]) -> Bool {
  28 <= word(bytes, 24) <= bytes.size and is_table_of(bytes[28..word(bytes, 24)], types)
}

// The parts of the object at an offset.
pub spec fn marks(bytes: [u8], at: Int) -> Int { word(bytes, at) % 4 }
pub spec fn type_number(bytes: [u8], at: Int) -> Int { word(bytes, at) / 4 % 1024 }
pub spec fn link_count(bytes: [u8], at: Int) -> Int { word(bytes, at) / 4096 }
pub spec fn link(bytes: [u8], at: Int, position: Int) -> Int { word(bytes, at + 8 + 4 * position) }
pub spec fn data_start(bytes: [u8], at: Int) -> Int { at + 8 + 4 * link_count(bytes, at) }

pub spec fn object_end(bytes: [u8], at: Int) -> Int {
  data_start(bytes, at) + (word(bytes, at + 4) + 3) / 4 * 4
}

// An object at this offset is aligned, fits in the file, and is padded with zeros.
pub spec fn is_object(bytes: [u8], at: Int) -> Bool {
  at % 4 == 0
    and object_end(bytes, at) <= bytes.size
    and are_zeros(bytes, data_start(bytes, at) + word(bytes, at + 4), object_end(bytes, at))
}

// The objects at `starts` lie end to end, from where the header says that they begin up to `end`.
pub spec fn are_end_to_end(bytes: [u8], starts: [u32], end: Int) -> Bool {
  if starts.size == 0 { return word(bytes, 24) == end }
  starts[0] == word(bytes, 24)
    and object_end(bytes, starts[starts.size - 1]) == end
    and every i in 1..starts.size { starts[i] == object_end(bytes, starts[i - 1]) }
}

// The harm that the header guards against: a file that was intact no longer is, once any one of its
// bytes has changed.
pub proof fn a_changed_byte_shows(bytes: [u8], at: Int, changed: u8) {
  require is_intact(bytes), 0 <= at < bytes.size, changed != bytes[at]
  claim not is_intact(bytes.with_item_at(at, changed))

  if at >= 8 { crc.crc32_shows_change(0, bytes[8..], at - 8, changed) }
}

// Nor is it intact if it has lost its end, or has had anything added there.
pub proof fn a_changed_size_shows(shorter: [u8], longer: [u8]) {
  require shorter.size < longer.size, shorter == longer[..shorter.size]
  claim not (is_intact(shorter) and is_intact(longer))
}
