// Prints an image in the text form (FORMAT.md). Objects are named by where they are, as in `at_68`
// or `base_68`.
import ./image { Image }
import ./layout { Link, Object }
import ./quoting
import ./schema { ObjectType }

// Lists all of an image's objects, and then those in the base that they lead to. An image that
// isn't an edition is its own `base`.
pub fn write<E>(shown: Image, base: Image, add: fn([u8]) fails E) {
  for declared in base.types { add(type_line(declared, base.types)) }
  add("root {name_of(shown.root())}\n")

  for at in shown.starts {
    link = if shown.kind == :base { layout.base_link(at) } else { at }
    add(object_line(link, shown.object(at), base.types))
  }

  if shown.kind != :edition { return }
  for link in base_links_reached(shown, base) {
    add(object_line(link, base.object(layout.offset_of(link)), base.types))
  }
}

fn base_links_reached(edition: Image, base: Image) -> List<Link> {
  var pending = [edition.root()].list(), reached = Set<Link>()
  for at in edition.starts { pending.append(edition.object(at).links()) }
  while pending.pop() is some(link) {
    if layout.is_in_base(link) and reached.add(link) {
      pending.append(base.object(layout.offset_of(link)).links())
    }
  }

  reached.keys().sorted()
}

fn name_of(link: Link) -> Text {
  if link == layout.null { return "-" }
  "{if layout.is_in_base(link) { "base" } else { "at" }}_{layout.offset_of(link)}"
}

fn type_line(declared: ObjectType, types: [ObjectType]) -> Text {
  var line = "type {declared.name}"
  for slot in declared.slots {
    line.add(if slot == schema.any_type { " *" } else { " {types[slot].name}" })
  }

  line + if declared.is_list { "...\n" } else { "\n" }
}

fn object_line(link: Link, object: Object, types: [ObjectType]) -> Text {
  var line = ""
  if object.marks().is_writable { line.add("writable ") }
  if object.marks().has_identity { line.add("identity ") }
  line.add("{name_of(link)} = {types[object.type_number()].name}")
  for target in object.links() { line.add(" {name_of(target)}") }
  if not object.data().is_empty() { line.add(" {quoting.quote(object.data())}") }
  line + "\n"
}
