fn menu_types() -> List<ObjectType> {
  [
    ObjectType { name: "text", slots: [] },
    ObjectType { name: "menu_2", slots: [0, any_type], is_list: true },
  ]
}

fn table_of(types: [ObjectType]) -> List<u8> { encode(types) else panic("the table is small") }

test "a table, worked by hand" {
  bytes = table_of([ObjectType { name: "a", slots: [0], is_list: true }])
  expect bytes.load_le32s(word => Int(word)) == [1, 1, 1, 1, 0, 0x61]
}

test "a table reads back" {
  expect decode(table_of(menu_types())) == menu_types()
  expect decode(table_of([]))?.size == 0
}

test "a table that's cut short or runs on is refused" {
  bytes = table_of(menu_types())
  for size in 0..bytes.size { expect decode(bytes[..size]) is none }
  expect decode(concat([bytes, [0, 0, 0, 0]])) is none
}

test "names are well formed and distinct, and slots name real types" {
  text = ObjectType { name: "text", slots: [] }
  expect decode(table_of([text, text])) is none
  expect decode(table_of([ObjectType { ..text, name: each("", "a b", "é") }])) is none
  expect decode(table_of([ObjectType { ..text, slots: [1] }])) is none
}

test "there may be 1,024 types and no more" {
  types = List.filled_by(1025, n => ObjectType { name: "t{n}", slots: [] })
  expect decode(table_of(types[..1024])) is not none
  expect decode(table_of(types)) is none
}

// So two images have the same types exactly when their tables have the same bytes.
test "a changed table is refused, or means something else" (position: u8, byte: u8) {
  var bytes = table_of(menu_types())
  bytes[Int(position) % bytes.size] = byte
  if decode(bytes) is some(types) { expect table_of(types) == bytes }
}

test "a list repeats its last slot, and a record doesn't" {
  list = ObjectType { name: "list", slots: [3, 5], is_list: true }
  expect [0, 1, 2, 9].map(n => list.allows_link_count(n)) == [false, true, true, true]
  expect list.allows_target(0, 3) and list.allows_target(7, 5) and not list.allows_target(7, 3)

  record = ObjectType { name: "record", slots: [3, any_type] }
  expect [1, 2, 3].map(n => record.allows_link_count(n)) == [false, true, false]
  expect record.allows_target(1, 8) and not record.allows_target(0, 8)
  expect not record.allows_target(2, 8)
}
