// The types of an image's objects, and the table that stores them (FORMAT.md, "Types").
import cursor
import ./format

must not panic

pub const max_types = 1024

// In a slot, this stands for a link that may lead to an object of any type.
pub const any_type: u32 = 0xFFFF_FFFF

const name_chars = ascii_set_where(c => c is 'a'..='z' | 'A'..='Z' | '0'..='9' | '_')

// Each slot has the number of the type that its link leads to. A list repeats its last slot.
pub data ObjectType { name: Text, slots: List<u32>, is_list: Bool = false }
  where not is_list or slots.size > 0

pub fn ObjectType.allows_link_count(self, count: Size) -> Bool {
  if @is_list { count >= @slots.size - 1 } else { count == @slots.size }
}

// Whether an object's link at this position may lead to an object of the type numbered `target`.
pub fn ObjectType.allows_target(self, position: Size, target: Int) -> Bool {
  slot = if @is_list { min(position, @slots.size - 1) } else { position }
  @slots.get(slot) is some(wanted) and (wanted == any_type or wanted == target)
}

pub fn is_name(word: [u8]) -> Bool { word.size > 0 and word.all(c => name_chars.has(c)) }

// Returns none unless the bytes are exactly one valid table.
pub fn decode(bytes: [u8]) -> List<ObjectType>? {
  claim if result is some(types) { format.is_table_of(bytes, types) }
  claim every wanted: List<ObjectType> {
    if format.is_table_of(bytes, wanted) { result == wanted }
  }

  var reader = cursor.new(bytes), types = List<ObjectType>()
  count = reader.le32() catch _ { return none }
  if count > max_types { return none }
  for number in 0..count {
    spec at = format.entry_start(bytes, number)

    invariant types.size == number and 0 <= at <= bytes.size and reader.rest == bytes[at..]
    invariant every n in 0..number {
      format.is_entry_of(bytes, format.entry_start(bytes, n), types[n])
        and format.is_valid_type(types[n], count)
        and every earlier in 0..n { types[earlier].name != types[n].name }
    }

    invariant every wanted: List<ObjectType> {
      if format.is_table_of(bytes, wanted) { count == wanted.size and types == wanted[..number] }
    }

    next = try (decode_type(edit reader, count) catch _ { none })
    if types.any(earlier => earlier.name == next.name) { return none }
    types.push(next)
  }

  if reader.is_at_end() { types } else { none }
}

fn decode_type(edit reader: cursor.Cursor, type_count: u32) -> ObjectType? {
  name_size = Int(reader.le32())
  slot_count = Int(reader.le32())
  list_flag = reader.le32()
  slots = reader.bytes(4 * slot_count).load_le32s(slot => slot)
  name = reader.bytes(name_size)
  padding = reader.bytes(name_size.round_up(4) - name_size)
  if list_flag > 1 or (list_flag == 1 and slots.is_empty()) { return none }
  if slots.any(slot => slot != any_type and slot >= type_count) { return none }
  if not is_name(name) or padding.any(byte => byte != 0) { return none }
  ObjectType { name: try name.utf8(), slots, is_list: list_flag == 1 }
}

// Returns none if a name or a list of slots is too long for its 32-bit size.
pub fn encode(types: [ObjectType]) -> List<u8>? {
  var bytes = List<u8>()
  bytes.put_le32(try u32.of(types.size))
  for entry in types {
    bytes.put_le32(try u32.of(entry.name.size))
    bytes.put_le32(try u32.of(entry.slots.size))
    bytes.put_le32(if entry.is_list { 1 } else { 0 })
    for slot in entry.slots { bytes.put_le32(slot) }
    bytes.extend(entry.name)
    bytes.grow_to(bytes.size.round_up(4), 0)
  }

  bytes
}
