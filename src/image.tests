import ./layout { Marks }
import ./samples { mend_checksum }
import ./writer { Writer }

// In an image with these types, the first object is at 68.
fn types() -> List<ObjectType> {
  [ObjectType { name: "text", slots: [] }, ObjectType { name: "item", slots: [0] }]
}

// A text at 68, whose data at 76 looks like another text, and an item at 84 that has this link.
fn two_objects(kind: Kind, link: Link, root: Link = 0, marks: Marks = Marks {}) -> List<u8> {
  var out = Writer(kind, types())
  out.add(0, marks, 0, [0; 8])
  out.add(1, Marks {}, 1, "x")
  out.set_link(84, 0, link)
  out.finish(root)
}

// An item at 32 that has this link, and a text at 44.
fn edition_of(base: Image, link: Link) -> List<u8> {
  var out = Writer(:edition, [])
  out.add(1, Marks {}, 1, "")
  out.add(0, Marks { is_writable: true }, 0, "")
  out.set_link(32, 0, link)
  out.finish(32, base.checksum())
}

// Changes a byte, and mends the checksum.
fn patched(take bytes: List<u8>, at: Size, byte: u8) -> List<u8> {
  bytes[at] = byte
  mend_checksum(edit bytes)
  bytes
}

fn opens<E>(open: fn() -> Image fails E) -> Bool {
  _ = open() catch _ { return false }
  true
}

test "a whole image opens, and its links can be followed" {
  whole = open_whole(two_objects(:whole, 68, root: 84))
  expect whole.starts == [68, 84] and whole.types == types()
  item = whole.follow(whole.root(), whole) else panic("there's a root")
  expect item.data() == "x".bytes and whole.follow(item.link(0), whole)?.type_number() == 0
}

test "of all the links, only null and those to a text's start are accepted" {
  base = open_base(two_objects(:base, 69))
  for link in u32(0)..200 {
    expect opens(() => open_whole(two_objects(:whole, link))) == (link is 0 | 68)
    expect opens(() => open_base(two_objects(:base, link))) == (link is 0 | 69)
    expect opens(() => open_edition(edition_of(base, link), base)) == (link is 0 | 44 | 69)
  }
}

test "a bad link is named" {
  expect open_whole(two_objects(:whole, each(76, 84, 0xFFFF_FFFF))) fails :bad_link(84, 0)
  expect open_whole(two_objects(:whole, 68, root: each(1, 69, 76, 100))) fails :bad_root
}

test "a base has no root and no marked objects" {
  expect open_base(two_objects(:base, 69, root: 85)) fails :bad_header
  marks = each(Marks { is_writable: true }, Marks { has_identity: true })
  expect open_base(two_objects(:base, 69, marks: marks)) fails :marked_in_base(68)
}

test "an edition opens only with its own base" {
  base = open_base(two_objects(:base, 69))
  expect open_edition(edition_of(base, 69), open_base(two_objects(:base, 0))) fails :wrong_base
  expect open_whole(edition_of(base, 69)) fails :wrong_kind(:edition, :whole)
}

test "every bit of an edition's record of its base has to match" {
  base = open_base(two_objects(:base, 69))
  good = edition_of(base, 69)
  (at, bit) = (each(20..24), each(0..8))
  expect open_edition(patched(good, at, good[at] ^ (u8(1) << bit)), base) fails :wrong_base
}

test "a whole image names no base" {
  (at, byte) = (each(20..24), each(u8(1), 128))
  expect open_whole(patched(two_objects(:whole, 68), at, byte)) fails :bad_header
}

test "a base's fingerprint has to fit its contents" {
  good = two_objects(:base, 69)
  (at, bit) = (each(20, 21, 22, 23, 76, 96), each(0..8))
  expect open_base(patched(good, at, good[at] ^ (u8(1) << bit))) fails :wrong_fingerprint
}

test "a base may have no fingerprint" {
  var bytes = two_objects(:base, 69)
  for at in 20..24 { bytes = patched(bytes, at, 0) }
  base = open_base(bytes)
  expect open_edition(edition_of(base, 69), base) succeeds
}

test "an edition has no types of its own, even if they're its base's" {
  base = open_base(two_objects(:base, 69))
  bytes = Writer(:edition, types()[..each(1, 2)]).finish(layout.null, base.checksum())
  expect open_edition(bytes, base) fails :bad_types
}

test "a whole image can't stand in for a base, even if the edition names it" {
  whole = open_whole(two_objects(:whole, 68))
  expect open_edition(edition_of(whole, 69), whole) fails :wrong_kind(:whole, :base)
}

test "each fault has its own reason" {
  good = two_objects(:whole, 68)
  expect open_whole(patched(good, 0, 'X')) fails :not_an_image
  expect open_whole(patched(good, 8, 2)) fails :unknown_version
  expect open_whole(patched(good, 10, 3)) fails :bad_header
  expect open_whole(patched(good, 20, 1)) fails :bad_header
  expect open_whole(patched(good, 24, each(24, 69, 104))) fails :bad_header
  expect open_whole(patched(good, 24, 76)) fails :bad_types
  expect open_whole(patched(good, 88, 5)) fails :bad_object(84)
  expect open_whole(patched(good, 99, 1)) fails :bad_object(84)
  expect open_whole(patched(good, 68, each(4, 8))) fails :wrong_shape(68)
  expect open_whole(good + [0, 0, 0, 0]) fails :wrong_size
}

test "any flipped bit or lost end is noticed, in each kind of image" {
  base = open_base(two_objects(:base, 69))
  expect_damage_is_noticed(two_objects(:whole, 68), open_whole)
  expect_damage_is_noticed(base.bytes, open_base)
  expect_damage_is_noticed(edition_of(base, 69), (take bytes) => open_edition(bytes, base))
}

fn expect_damage_is_noticed(good: [u8], open: fn(take List<u8>) -> Image fails Damage) {
  expect open(copy good) succeeds
  for at in 0..good.size {
    expect open(copy good[..at]) fails _
    for bit in 0..8 {
      var bytes = copy good
      bytes[at] ^= u8(1) << bit
      expect open(bytes) fails _
    }
  }
}
