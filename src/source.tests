const types = "type text\ntype item text *\ntype menu text item...\n"

test "the format's own example" {
  built = build(
    types + """
      # A comment has a line to itself, and may hold = or ".
      root main

      main = menu title jog
      title = text "a=b\\x00"
      jog = item title -
      writable identity last_used = item - jog "\\x01"
      """
  )

  expect built.types == [
    ObjectType { name: "text", slots: [] },
    ObjectType { name: "item", slots: [0, schema.any_type] },
    ObjectType { name: "menu", slots: [0, 1], is_list: true },
  ]

  [main, title, jog, _] = built.starts else panic("there are four objects")
  objects = built.starts.map(at => built.find(at) else panic("it's a start"))
  expect built.root() == main
  expect objects.map(object => object.type_number()) == [2, 0, 1, 1]
  expect objects[0].link(0) == title and objects[0].link(1) == jog
  expect objects[1].data() == [0x61, 0x3d, 0x62, 0] and not objects[1].is_marked()
  expect objects[2].link(1) == layout.null
  expect objects[3].marks() == Marks { is_writable: true, has_identity: true }
}

test "no word is reserved" {
  built = build("type type\nroot root\nroot = type\ntype = type\nwritable writable = type")
  expect built.starts.size == 3
}

fn complaint(source: Str) -> Text {
  _ = build(source) catch Mistake(mistake) { return "{mistake.line}: {mistake.message}" }
  "none"
}

test "each mistake is reported with its line" {
  for (lines, expected) in [
    ("", "1: there's no `root` line"),
    ("root -\nroot -", "5: there's already a `root` line"),
    ("root", "4: expected a name after `root`"),
    ("root a", "4: there's no object named a"),
    ("hello", "4: expected `type`, `root` or `NAME = TYPE`"),
    ("type", "4: expected a name after `type`"),
    ("type text", "4: there's already a type named text"),
    ("type a...", "4: a... isn't a name: use letters, digits and _"),
    ("type a ...", "4: expected a slot before `...`"),
    ("type a text... text", "4: there's no type named text..."),
    ("= text", "4: expected a name before `=`"),
    ("a =", "4: expected a type after `=`"),
    ("a \"=\"", "4: expected `NAME = TYPE` before the data"),
    ("- = text", "4: - isn't a name: use letters, digits and _"),
    ("shared a = text", "4: expected `writable` or `identity`, not shared"),
    ("a = icon", "4: there's no type named icon"),
    ("a = text\na = text", "5: there's already an object named a"),
    ("a = item -", "4: the type item doesn't take 1 link"),
    ("a = menu", "4: the type menu doesn't take 0 links"),
    ("a = text \"x", "4: the data isn't one well-formed string"),
    ("a = item b -", "4: there's no object named b"),
    ("a = item a a", "4: a has the type item, which its slot doesn't take"),
  ] {
    expect complaint(types + lines) == expected
  }
}

test "there may be 1,024 types and no more" {
  lines = List.filled_by(1025, n => "type t{n}\n")
  expect complaint(lines[..1024].join("") + "root a\na = t1023") == "none"
  expect complaint(lines.join("")) == "1025: there can be only 1,024 types"
}

test "a changed source is built or refused, and never panics" (position: u8, replacement: Text) {
  good = types + "root m\nm = menu t i\nt = text \"x\\n\"\nwritable i = item t m"
  at = Int(position) % good.size
  _ = complaint("{good[..at]}{replacement}{good[at + 1..]}")
}
