// Images for the tests of several modules.
import crc
import ./image { Image }
import ./layout
import ./source
import ./writer { Writer }

// Builds an image from objects, and types, that are separated by `; `. The root is `a`.
pub fn sample(objects: Str, types: Str = "type n n...") -> Image {
  source.build("{types}; root a; {objects}".replace("; ", "\n")) catch e { panic("{e}") }
}

// A base with just these objects, even if `factor` would never make it. They start at 52.
pub fn sample_base(objects: Str) -> Image {
  whole = sample(objects)
  var out = Writer(:base, whole.types)
  for at in whole.starts {
    _ = out.add_like(whole.object(at))
    for position, link in whole.object(at).links() {
      if link != layout.null { out.set_link(at, position, layout.base_link(link)) }
    }
  }

  image.open_base(out.finish(layout.null)) catch e { panic("{e}") }
}

// Makes the checksum fit an image that has been changed, so that the later checks are reached.
pub fn mend_checksum(edit bytes: List<u8>) { bytes.store_le32(4, crc.crc32(0, bytes[8..])) }

// Flips each bit of an image in turn and mends the checksum, and returns those that still open.
// Plain damage never gets past the checksum, so these are what try the code that comes after it.
pub fn forgeries_of(good: Image) -> List<Image> {
  var forged = List<Image>()
  for at in 8..good.bytes.size {
    for bit in 0..8 {
      var bytes = copy good.bytes
      bytes[at] ^= u8(1) << bit
      mend_checksum(edit bytes)
      forged.push(image.open_whole(bytes) catch _ { continue })
    }
  }

  forged
}

// A small image with each part of the format.
pub fn varied() -> Image {
  text = """
    type text
    type item text *
    type menu text item...
    root main
    main = menu title jog back
    title = text "Main"
    jog = item title last
    back = item - main "b"
    writable last = item - jog
    identity lost = text
    """

  source.build(text) catch e { panic("{e}") }
}
