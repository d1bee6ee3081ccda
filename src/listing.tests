import ./layout { Marks }
import ./samples
import ./source
import ./writer { Writer }

fn text_of(shown: Image, base: Image) -> Text {
  var bytes = List<u8>()
  write(shown, base, piece => bytes.extend(piece))
  bytes.into_text() else panic("a listing is UTF-8")
}

test "a whole image is listed as the text that builds it" {
  text = """
    type text
    type list text *...
    root at_72
    at_72 = list at_92 - at_72
    writable identity at_92 = text "a\\x00"
    identity at_104 = text

    """

  whole = source.build(text)
  expect text_of(whole, whole) == text
}

test "any whole image that opens is listed as a text that builds the same bytes" {
  forged = samples.forgeries_of(samples.varied())
  expect forged.size > 100
  for whole in forged {
    expect source.build(text_of(whole, whole)).bytes == whole.bytes
  }
}

test "an edition is listed with the part of the base that it reaches" {
  var out = Writer(:base, [ObjectType { name: "n", slots: [0] }])
  for contents in ["a", "b", "c"] { out.add(0, Marks {}, 1, contents) }
  out.set_link(84, 0, 53)
  out.set_link(52, 0, 85)
  base = image.open_base(out.finish(layout.null))

  out = Writer(:edition, [])
  out.add(0, Marks {}, 1, "")
  out.set_link(32, 0, 85)
  edition = image.open_edition(out.finish(32, base.checksum()), base)

  (a, b, c) = (`base_52 = n base_84 "a"`, `base_68 = n - "b"`, `base_84 = n base_52 "c"`)
  expect text_of(base, base).lines() == ["type n n", "root -", a, b, c]
  expect text_of(edition, base).lines() == ["type n n", "root at_32", "at_32 = n base_84", a, c]
}
