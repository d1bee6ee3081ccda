// Builds a whole image from the text form (FORMAT.md).
import ./image { Image }
import ./layout { Link, LinkCount, Marks, TypeNumber }
import ./quoting
import ./schema { ObjectType }
import ./writer { TooLarge, Writer }

pub data Mistake { line: Int, message: Text }

type Line { number: Int, text: Str }

// A source's lines, by kind, without their first word if it's `type` or `root`.
type Sections { types: List<Line> = [], roots: List<Line> = [], objects: List<Line> = [] }

type Types { list: List<ObjectType>, numbers: Map<Text, TypeNumber> }

// An object that has been written, but whose links haven't.
type Placed { line: Line, offset: Link, type_number: TypeNumber, link_names: List<Str> }

pub fn build(source: Str) -> Image fails Mistake | TooLarge {
  sections = split_sections(source)
  types = read_types(sections.types)

  var out = Writer(:whole, types.list), objects = Map<Str, Placed>()
  for line in sections.objects {
    (name, placed) = add_object(edit out, line, types)
    if objects.has(name) { fail line.mistake("there's already an object named {name}") }
    objects[name] = placed
  }

  for _, object in objects { set_links(edit out, object, objects, types.list) }

  bytes = out.finish(read_root(sections.roots, objects))
  image.open_whole(bytes) catch damage { panic("a built image is sound, but {damage}") }
}

fn Line.mistake(self, message: Str) -> Mistake { Mistake { line: @number, message } }

fn Line.check_name(self, word: Str) {
  if not schema.is_name(word) {
    fail @mistake("{word} isn't a name: use letters, digits and _")
  }
}

fn split_sections(source: Str) -> Sections {
  var sections = Sections {}
  for index, untrimmed in source.lines() {
    line = Line { number: index + 1, text: untrimmed.trim() }
    first_word = line.text.words().first() else continue
    if first_word.starts_with("#") { continue }
    rest = Line { ..line, text: line.text[first_word.size..].trim() }
    if line.text.has('=') {
      sections.objects.push(line)
    } else if first_word == "type" {
      sections.types.push(rest)
    } else if first_word == "root" {
      sections.roots.push(rest)
    } else {
      fail line.mistake("expected `type`, `root` or `NAME = TYPE`")
    }
  }

  sections
}

fn read_types(lines: [Line]) -> Types {
  var numbers = Map<Text, TypeNumber>()
  for index, line in lines {
    name = line.text.words().first() else fail line.mistake("expected a name after `type`")
    line.check_name(name)
    if numbers.has(name) { fail line.mistake("there's already a type named {name}") }
    numbers[name] = TypeNumber.of(index) else fail line.mistake("there can be only 1,024 types")
  }

  Types { list: lines.map(line => read_type(line, numbers)), numbers }
}

fn read_type(line: Line, numbers: Map<Text, TypeNumber>) -> ObjectType {
  is_list = line.text.ends_with("...")
  words = line.text.trim_suffix("...").words().list()
  slots = words[1..].map(word => {
    if word == "*" { return schema.any_type }
    u32(numbers.get(word) else fail line.mistake("there's no type named {word}"))
  })

  if is_list and slots.is_empty() { fail line.mistake("expected a slot before `...`") }
  ObjectType { name: words[0], slots, is_list }
}

fn add_object(edit out: Writer, line: Line, types: Types) -> (Str, Placed) {
  data_start = line.text.find_or_end('"')
  (left, some(right)) = line.text[..data_start].cut('=')
    else fail line.mistake("expected `NAME = TYPE` before the data")

  (name, marks) = read_name_and_marks(line, left)
  var link_names = right.words().list()
  if link_names.is_empty() { fail line.mistake("expected a type after `=`") }
  type_name = link_names.remove(0)
  type_number =
    types.numbers.get(type_name) else fail line.mistake("there's no type named {type_name}")

  link_count =
    LinkCount.of(link_names.size) else fail line.mistake("an object can have only 1,048,575 links")

  if not types.list[type_number].allows_link_count(link_count) {
    fail line.mistake("the type {type_name} doesn't take {link_count.with_noun("link", "links")}")
  }

  offset = u32(out.offset())
  out.add(type_number, marks, link_count, read_data(line, line.text[data_start..]))
  (name, Placed { line, offset, type_number, link_names })
}

fn read_name_and_marks(line: Line, text: Str) -> (Str, Marks) {
  var words = text.words().list(), marks = Marks {}
  name = words.pop() else fail line.mistake("expected a name before `=`")
  line.check_name(name)
  for word in words {
    match word {
      "writable" => marks.is_writable = true
      "identity" => marks.has_identity = true
      else => fail line.mistake("expected `writable` or `identity`, not {word}")
    }
  }

  (name, marks)
}

fn read_data(line: Line, quoted: Str) -> List<u8> {
  if quoted.is_empty() { return [] }
  quoting.unquote(quoted) else fail line.mistake("the data isn't one well-formed string")
}

fn set_links(edit out: Writer, object: Placed, objects: Map<Str, Placed>, types: [ObjectType]) {
  for position, name in object.link_names {
    if name == "-" { continue }
    target = objects.get(name) else fail object.line.mistake("there's no object named {name}")
    if not types[object.type_number].allows_target(position, target.type_number) {
      found = types[target.type_number].name
      fail object.line.mistake("{name} has the type {found}, which its slot doesn't take")
    }

    out.set_link(object.offset, position, target.offset)
  }
}

fn read_root(lines: [Line], objects: Map<Str, Placed>) -> Link {
  line = lines.first() else fail Mistake { line: 1, message: "there's no `root` line" }
  if lines.get(1) is some(second) { fail second.mistake("there's already a `root` line") }
  if line.text.is_empty() { fail line.mistake("expected a name after `root`") }
  if line.text == "-" { return layout.null }
  objects.get(line.text)?.offset else fail line.mistake("there's no object named {line.text}")
}
