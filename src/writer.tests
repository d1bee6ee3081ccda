import codec

test "an image, worked by hand" {
  var writer = Writer(:whole, [ObjectType { name: "n", slots: [0] }])
  expect writer.offset() == 52
  writer.add(0, Marks { has_identity: true }, 1, "hello")
  writer.set_link(52, 0, 52)

  // The checksum is from Python's zlib.crc32.
  expected = [
    "4f424d45 c57405c2 0100 0000 48000000 34000000 00000000 34000000",
    "01000000 01000000 01000000 00000000 00000000 6e000000",
    "02100000 05000000 34000000 68656c6c6f000000",
  ]

  expect codec.hex(writer.finish(52)) == expected.join("").replace(" ", "")
}

test "an object reads back in place" (
  type_number: TypeNumber,
  marks: Marks,
  links: List<Link>,
  contents: List<u8>,
) {
  var writer = Writer(:edition, [])
  at = writer.offset()
  writer.add(type_number, marks, links.size, contents)
  for position, link in links { writer.set_link(at, position, link) }
  bytes = writer.finish(layout.null)

  object = layout.object_at(bytes, at) else panic("it was just written")
  expect object.type_number() == type_number and object.marks() == marks
  expect object.is_marked() == (marks.is_writable or marks.has_identity)
  expect List.filled_by(object.link_count(), position => object.link(position)) == links
  expect object.data() == contents and at + object.size() == bytes.size
  expect layout.object_at(bytes[..bytes.size - 1], at) is none
}
