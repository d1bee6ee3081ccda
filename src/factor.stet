// Splits whole images into one base and an edition for each, or makes editions for a kept base.
import parallel
import ./classes { Classes, TooManyObjects }
import ./compare
import ./image { Image }
import ./layout { Link, null }
import ./payoff { Payoff }
import ./pinning
import ./rules
import ./schema { ObjectType }
import ./writer { TooLarge, Writer }

// How many editions have to use an object for it to go in the base.
pub type Threshold = Int where it >= 2, "must be 2 or more"

// The input at this index doesn't have the types of the kept base, or with none, of the first
// input.
pub data DifferentTypes { index: Size }

// No type has any of these names. They're sorted, with no repeats.
pub data UnknownTypes { names: List<Text> }

// A base has equal objects at these two offsets.
pub data EqualObjects { first: Size, second: Size }

pub data Factored {
  base: Image,
  editions: List<Image>,
  payoff: Payoff? = none,  // Only a kept base has one.
}

pub spec fn keeps_the_rules(originals: [Image], factored: Factored) -> Bool {
  rules.is_base(factored.base)
    and factored.editions.size == originals.size
    and every n in 0..originals.size {
      rules.stands_for(originals[n], factored.editions[n], factored.base)
    }
}

pub spec fn declares_all(types: [ObjectType], names: [Text]) -> Bool {
  every name in names {
    any declared in types { declared.name == name }
  }
}

// A whole image, or an edition of the kept base, if there's one.
pub spec fn is_input_for(input: Image, base: read Image?) -> Bool {
  if input.kind == :edition and base is some(kept) {
    rules.is_edition_of(input, kept)
  } else {
    rules.is_whole(input)
  }
}

// The base is the very one that was given, and each input has its counterpart.
pub spec fn keeps_the_base(base: Image, inputs: [Image], factored: Factored) -> Bool {
  factored.base.bytes == base.bytes
    and rules.is_base(factored.base)
    and factored.editions.size == inputs.size
    and every n in 0..inputs.size {
      is_counterpart(inputs[n], factored.editions[n], factored.base)
    }
}

// An edition is the same to the byte, and a whole image has become one that reads as it does.
spec fn is_counterpart(input: Image, edition: Image, base: Image) -> Bool {
  if input.kind == :edition {
    edition.bytes == input.bytes and rules.is_edition_of(edition, base)
  } else {
    rules.is_whole(input) and rules.stands_for(input, edition, base)
  }
}

// The result is read back from its bytes and compared with the originals, so a bug in the factoring
// causes a panic, and never a wrong image.
pub fn factor(
  originals: [Image],
  threshold: Threshold,
  shared_types: [Text] = [],
  max_base_size: Size = layout.max_image_size,
) -> Factored fails DifferentTypes | TooManyObjects | UnknownTypes | TooLarge {
  require originals.size > 0, every original in originals { original.kind == :whole }
  proved require every original in originals { rules.is_whole(original) }
  claim if succeeds { keeps_the_rules(originals, result) }
  claim if succeeds {
    every original in originals { declares_all(original.types, shared_types) }
  }

  if originals.find_where(original => original.types != originals[0].types) is some(index) {
    fail DifferentTypes { index }
  }

  // Too many objects is a fault of the inputs too, so it's found before a wrong name is.
  var packer = Packer(originals, classes.classify(originals))
  is_named = named_types(originals[0].types, shared_types)
  is_pinned = pinning.pinned_classes(originals, packer.classes, is_named)
  base_bytes = packer.pack_base(threshold, is_pinned, max_base_size)
  base = image.open_base(base_bytes) catch damage { panic("the base is sound, but {damage}") }
  packed = List.filled_by(originals.size, n => packer.pack_edition(n, base.checksum()))
  read_all_back(originals, packed, base)
}

// Says of each type whether it's one of those named.
fn named_types(types: [ObjectType], names: [Text]) -> List<Bool> fails UnknownTypes {
  claim succeeds == declares_all(types, names)
  claim if succeeds {
    result.size == types.size and every n in 0..types.size {
      result[n] == any name in names { name == types[n].name }
    }
  }

  unknown = names.filter(name => not types.any(declared => declared.name == name))
  if not unknown.is_empty() { fail UnknownTypes { names: Set.of(unknown).keys().sorted() } }
  types.map(declared => names.has(declared.name))
}

// An input that's a whole image becomes an edition of the base, and is checked as in `factor`. One
// that's already an edition of it stays as it is.
pub fn keep(base: Image, inputs: [Image]) -> Factored
    fails DifferentTypes | EqualObjects | TooManyObjects {
  require base.kind == :base
  proved require rules.is_base(base)
  proved require every input in inputs { is_input_for(input, base) }
  claim if succeeds { keeps_the_base(base, inputs, result) }

  if inputs.find_where(one => one.kind == :whole and one.types != base.types) is some(index) {
    fail DifferentTypes { index }
  }

  var packer = Packer(inputs, classes.classify(inputs, base))
  packer.adopt_base(base)
  packed = List.filled_by(inputs.size, n => {
    if inputs[n].kind == :edition { return List<u8>() }
    packer.pack_edition(n, base.checksum()) catch _ {
      panic("an edition is no larger than its original")
    }
  })

  editions = parallel.filled_by(inputs.size, n => {
    if inputs[n].kind == :edition { inputs[n] } else { read_back(inputs[n], packed[n], base) }
  })

  figures = payoff.measure(base, inputs, packer.classes, editions)
  Factored { base, editions, payoff: figures }
}

fn read_all_back(originals: [Image], packed: [List<u8>], take base: Image) -> Factored {
  proved require rules.is_base(base)
  proved require every original in originals { rules.is_whole(original) }
  claim keeps_the_rules(originals, result)

  editions = parallel.filled_by(originals.size, n => read_back(originals[n], packed[n], base))
  Factored { base, editions }
}

fn read_back(original: Image, take bytes: List<u8>, base: Image) -> Image {
  require original.kind == :whole
  proved require rules.is_whole(original)
  claim rules.stands_for(original, result, base)

  edition = image.open_edition(bytes, base) catch damage {
    panic("an edition is sound, but {damage}")
  }

  compare.check_same(original, edition, base) catch difference {
    panic("an edition reads as its original does, but {difference}")
  }

  edition
}

type Packer {
  inputs: [Image],
  classes: Classes,
  links: List<Link>,  // For each class, its copy in the base or in the edition being packed.
}

// One object of the input at this position, which is copied to stand for its whole class.
type Copied { input: u32, from: u32, class: u32 }

fn Packer.new(inputs: [Image], take classes: Classes) -> Packer {
  Packer { inputs, links: List.filled(classes.count, null), classes }
}

// An edition that uses an object also uses all that it leads to. So whatever a shared object leads
// to is shared too, and the base never has to point outside itself. A marked object is alone in its
// class and has only one user, so it stays out, along with whatever leads to it. A pinned class
// needs just one user, and whatever it leads to is pinned too.
fn Packer.pack_base(
  edit self,
  threshold: Threshold,
  is_pinned: [Bool],
  max_size: Size,
) -> List<u8> {
  var out = Writer(:base, @inputs[0].types, max_size), copies = List<Copied>()
  var user_counts = List.filled(@classes.count, u32(0))
  var last_users = List<u32?>.filled(@classes.count, none)
  for index, original in @inputs {
    input = u32(index)
    for from in original.starts {
      class = @classes.of(input, from) else continue
      if last_users[class] == input { continue }
      last_users[class] = input
      user_counts[class] += 1
      users_needed = if is_pinned[class] { 1 } else { threshold }
      if user_counts[class] == users_needed {
        @links[class] = layout.base_link(out.add_like(original.object(from)))
        copies.push(Copied { input, from, class })
      }
    }
  }

  @set_links(edit out, copies)
  out.finish(null)
}

// Takes a kept base, in place of packing one. With two equal objects in it, there would be no
// telling which of them a shipped edition links to.
fn Packer.adopt_base(edit self, base: Image) {
  for at in base.starts {
    class = @classes.of_base(at)
    if @links[class] != null {
      fail EqualObjects { first: layout.offset_of(@links[class]), second: at }
    }

    @links[class] = layout.base_link(at)
  }
}

// Makes the edition of the whole image at this position among the inputs.
fn Packer.pack_edition(edit self, input: Size, base_checksum: u32) -> List<u8> {
  original = @inputs[input]
  var out = Writer(:edition, []), copies = List<Copied>()
  for from in original.starts {
    class = @classes.of(input, from) else continue
    if @links[class] == null {
      @links[class] = out.add_like(original.object(from))
      copies.push(Copied { input: u32(input), from, class })
    }
  }

  @set_links(edit out, copies)
  root = @new_link(input, original.root())

  // Below the threshold, another edition may need its own copy of the same class.
  for copied in copies { @links[copied.class] = null }
  out.finish(root, base_checksum)
}

fn Packer.set_links(self, edit out: Writer, copies: [Copied]) {
  for copied in copies {
    object = @inputs[copied.input].object(copied.from)
    to = layout.offset_of(@links[copied.class])
    for position in 0..object.link_count() {
      out.set_link(to, position, @new_link(copied.input, object.link(position)))
    }
  }
}

inline fn Packer.new_link(self, input: Size, link: Link) -> Link {
  if link == null { return null }
  @links[@classes.of(input, link) else panic("what a reached object links to is reached")]
}
