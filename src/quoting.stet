// An object's data as a quoted string, in the text form.

// Returns none unless the text is exactly one quoted string.
pub fn unquote(quoted: [u8]) -> List<u8>? {
  var rest = try quoted.strip_prefix("\""), contents = List<u8>()
  loop {
    match rest {
      ['"'] => return contents
      [] | ['"', ..] => return none
      ['\\', 'x', high, low, ..] => {
        contents.push(u8(16 * (try high.to_digit(16)) + (try low.to_digit(16))))
        rest = rest[4..]
      }
      ['\\', letter, ..] => {
        contents.push(try escaped_byte(letter))
        rest = rest[2..]
      }
      [byte, ..] => {
        contents.push(byte)
        rest = rest[1..]
      }
    }
  }
}

table escaped_byte(letter: u8) -> u8? {
  '\\' => '\\'
  '"'  => '"'
  'n'  => '\n'
  't'  => '\t'
  else => none
}

expect unquote(`"a\"\\\n\t\x00\xfFé"`) == concat(["a\"\\\n\t", [0, 255], "é"])
expect unquote(`""`)?.size == 0

test "malformed strings are refused" {
  quoted = each("", `a`, `"`, `"a`, `"a\"`, `"a" b`, `"a""`, `"\q"`, `"\x1"`, `"\x1g"`, `"\`)
  expect unquote(quoted) is none
}
