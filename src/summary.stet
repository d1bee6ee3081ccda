// What the factor command prints.
import unicode
import ./factor { Factored }
import ./image { Image }
import ./naming { base_name }
import ./payoff { Payoff }

// A table of sizes, and then a kept base's figures.
pub fn report(names: [Text], inputs: [Image], factored: Factored) -> Text {
  table_of(names, inputs, factored) + (factored.payoff.map(lines_of) else "")
}

fn table_of(names: [Text], inputs: [Image], factored: Factored) -> Text {
  var rows = List<List<Text>>()
  rows.push(["image", "objects before", "after", "bytes before", "after"])
  rows.push(row(base_name, none, size_of(factored.base)))
  for index, name in names {
    rows.push(row(name, size_of(inputs[index]), size_of(factored.editions[index])))
  }

  after = total(factored.editions).plus(size_of(factored.base))
  rows.push(row("total", total(inputs), after))
  unicode.format_table(rows, [:left, :right, :right, :right, :right])
}

fn lines_of(figures: Payoff) -> Text {
  "unused bytes in the base: {figures.unused_bytes.with_commas()}\n"
    + "total bytes with a new base: {figures.total_with_new_base.with_commas()}\n"
}

// A message for each type that --share names and the editions still have objects of, sorted by
// name.
pub fn held_back(shared_types: [Text], factored: Factored) -> List<Text> {
  if shared_types.is_empty() { return [] }

  types = factored.base.types
  var counts = List.filled(types.size, 0)
  for edition in factored.editions {
    for at in edition.starts { counts[edition.object(at).type_number()] += 1 }
  }

  Set.of(shared_types).keys().sorted().filter_map(name => {
    number = types.find_where(declared => declared.name == name) else panic("its name was checked")
    if counts[number] == 0 { return none }
    count = counts[number].with_commas()
    "--share {name}: {count} held back, as marked or leading to a marked object"
  })
}

type Amount { objects: Int, bytes: Int }

fn Amount.plus(self, other: Amount) -> Amount {
  Amount { objects: @objects + other.objects, bytes: @bytes + other.bytes }
}

fn size_of(image: Image) -> Amount {
  Amount { objects: image.starts.size, bytes: image.bytes.size }
}

fn total(images: [Image]) -> Amount {
  Amount { objects: images.sum(one => one.starts.size), bytes: images.sum(one => one.bytes.size) }
}

fn row(name: Str, before: Amount?, after: Amount) -> List<Text> {
  [
    name,
    before?.objects.with_commas() else "-",
    after.objects.with_commas(),
    before?.bytes.with_commas() else "-",
    after.bytes.with_commas(),
  ]
}
