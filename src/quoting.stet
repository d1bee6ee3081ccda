// An object's data as a quoted string, in the text form.

// Keeps printable UTF-8 as it is, and escapes every other byte.
pub fn quote(contents: [u8]) -> Text {
  var quoted = "\"", at = 0
  while at < contents.size {
    (char, size) = contents.decode_char(at) else {
      add_hex_escapes(edit quoted, contents[at..at + 1])
      at += 1
      continue
    }

    match char {
      '\\' => quoted.add(`\\`)
      '"' => quoted.add(`\"`)
      '\n' => quoted.add(`\n`)
      '\t' => quoted.add(`\t`)
      _ if char.is_unsafe_to_print() => add_hex_escapes(edit quoted, contents[at..at + size])
      else => quoted.push_char(char)
    }

    at += size
  }

  quoted + "\""
}

fn add_hex_escapes(edit quoted: Text, bytes: [u8]) {
  for byte in bytes { quoted.add("\\x{Int(byte).hex(2)}") }
}

// Returns none unless the text is exactly one quoted string.
pub fn unquote(quoted: [u8]) -> List<u8>? {
  var rest = try quoted.strip_prefix("\""), contents = List<u8>()
  loop {
    match rest {
      ['"'] => return contents
      [] | ['"', ..] => return none
      ['\\', 'x', high, low, ..] => {
        contents.push(u8(16 * (try high.to_digit(16)) + (try low.to_digit(16))))
        rest = rest[4..]
      }
      ['\\', letter, ..] => {
        contents.push(try escaped_byte(letter))
        rest = rest[2..]
      }
      [byte, ..] => {
        contents.push(byte)
        rest = rest[1..]
      }
    }
  }
}

table escaped_byte(letter: u8) -> u8? {
  '\\' => '\\'
  '"'  => '"'
  'n'  => '\n'
  't'  => '\t'
  else => none
}

expect unquote(`"a\"\\\n\t\x00\xfFé"`) == concat(["a\"\\\n\t", [0, 255], "é"])
expect unquote(`""`)?.size == 0

expect quote(concat(["é\"\\\n\t\r", [0, 27, 255]])) == `"é\"\\\n\t\x0d\x00\x1b\xff"`

test "any bytes read back" (contents: List<u8>, text: Text) {
  expect unquote(quote(contents)) == contents
  expect unquote(quote(text)) == text.bytes
}

test "malformed strings are refused" {
  quoted = each("", `a`, `"`, `"a`, `"a\"`, `"a" b`, `"a""`, `"\q"`, `"\x1"`, `"\x1g"`, `"\`)
  expect unquote(quoted) is none
}
