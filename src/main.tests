// These tests run the real main on a simulated machine.
import shlex
import server/scenarios {
  CommandResult, check_all_or_nothing, check_concurrent, read_file, read_file_bytes, run_command,
  write_file, main_host,
}

const english: [u8] = embed "../examples/en.txt"
const german: [u8] = embed "../examples/de.txt"
const japanese: [u8] = embed "../examples/ja.txt"

// Runs a test's commands on a machine that has the examples, and an image built from each.
fn with_examples(scene: fn()) {
  files = [("en.txt", english), ("de.txt", german), ("ja.txt", japanese)]
  scenarios.run(main, autostart: false, files: files, () => {
    for name in ["en", "de", "ja"] {
      expect run_command("build {name}.txt -o {name}.img") == CommandResult {}
    }

    scene()
  })
}

fn make_folder(name: Str) {
  main_host().edit_disk((edit disk) => disk.folders[name] = true)
}

fn refusal(exit_code: Int, message: Str) -> CommandResult {
  CommandResult { exit_code, stderr: "editions: {message}\n" }
}

test "build says what's wrong, and writes nothing" with scenarios {
  with_examples(() => {
    write_file("typo.txt", "type text\nroot a\na = txt\n")
    expect run_command("build typo.txt -o x")
      == refusal(1, "typo.txt: line 3: there's no type named txt")
    expect run_command("build en.img -o x") == refusal(1, "en.img: this isn't UTF-8 text")
    expect run_command("build fr.txt -o x") == refusal(2, "fr.txt: no such file or folder")
    expect run_command("build en.txt -o ./en.txt") == refusal(2, "--out is the source itself")
    expect run_command("build en.txt -o no/x") == refusal(3, "no/x: no such file or folder")
    expect read_file("x") is none
  })
}

test "whatever fails, build leaves the old image or the new one" with scenarios {
  with_examples(() => check_all_or_nothing("build de.txt -o en.img"))
}

test "show prints an image, and refuses what isn't one" with scenarios {
  with_examples(() => {
    expect run_command("show ja.img").stdout.contains(`= text "ジョグ"`)
    expect run_command("show en.txt") == refusal(1, "en.txt: this isn't an image")
    expect run_command("show en.img --base de.img")
      == refusal(1, "de.img: this is a whole image, not a base")
  })
}

test "factor writes the base and the editions, and says how large they are" with scenarios {
  with_examples(() => {
    stdout = """
      image     objects before  after  bytes before  after
      base.img               -     12             -    576
      en.img                19      7           700    156
      de.img                19      7           716    172
      ja.img                19      9           724    212
      total                 57     35         2,140  1,116

      """

    expect run_command("factor en.img ./de.img ja.img -o out") == CommandResult { stdout }
    expect read_file_bytes("out/ja.img")?.size == 212
    expect run_command("show out/de.img -b out/base.img").stdout.contains("Hauptmenü")

    // Only English and German have the word "Stop".
    expect run_command("show out/base.img").stdout.contains(`"Stop"`)
    expect run_command("factor en.img de.img ja.img -o all --min-editions 3").exit_code == 0
    expect run_command("show all/en.img -b all/base.img").stdout.contains(`at_164 = text "Stop"`)
    expect run_command("show out/en.img -b all/base.img")
      == refusal(1, "out/en.img: this edition was made for another base")
  })
}

test "another release's base is refused, even if its records end in a CRC-32" with scenarios {
  with_examples(() => {
    // The last four bytes of each are zlib.crc32 of the rest.
    for (release, record) in [
      ("old", `max_speed=0250\x6b\x61\x59\xc5`),
      ("new", `max_speed=2000\xcb\x89\xa3\x11`),
    ] {
      for name in ["en", "de"] {
        write_file("x.txt", "type n *...\nroot a\na = n b \"{name}\"\nb = n \"{record}\"")
        expect run_command("build x.txt -o {name}.img") == CommandResult {}
      }

      expect run_command("factor en.img de.img -o {release}").exit_code == 0
    }

    expect run_command("show old/en.img -b new/base.img")
      == refusal(1, "old/en.img: this edition was made for another base")
  })
}

test "factor says what's wrong, and writes nothing" with scenarios {
  with_examples(() => {
    write_file("other.txt", "type text\nroot -\n")
    expect run_command("build other.txt -o other.img").exit_code == 0
    for (arguments, expected) in [
      ("en.img other.img", refusal(1, "other.img: its types aren't those of en.img")),
      ("en.img de.txt", refusal(1, "de.txt: this isn't an image")),
      ("en.img fr.img", refusal(2, "fr.img: no such file or folder")),
      ("en.img old/en.img", refusal(2, "two outputs would both be named en.img")),
      ("en.img base.img", refusal(2, "two outputs would both be named base.img")),
      ("en.img de.img -m 1", refusal(2, "--min-editions: must be 2 or more (see --help)")),
    ] {
      expect run_command("factor -o out {arguments}") == expected
      expect read_file_bytes("out/base.img") is none
    }
  })
}

test "an input with a control character in its name is the one that's blamed" with scenarios {
  with_examples(() => {
    expect run_command("build de.txt -o 'de.img\r'") == CommandResult {}
    expect run_command("factor en.img 'de.img\r' -o out")
      == refusal(2, `an edition can't be named de.img\x0d`)
  })
}

table NameStart | text: Str {
  plain         | "de"
  hidden        | "."
  dashed        | "-"
  unfinished    | ".partial-tree-of-out"
}

test "an edition keeps its file's name, or the name is refused as a wrong command line" (
  start: NameStart,
  rest: Text,
) with scenarios {
  // No file's name has a slash or a zero byte, or more than 255 bytes.
  name = "{start.text}{rest.replace("/", "").replace("\0", "").first_bytes(200)}.img"
  with_examples(() => {
    make_folder("in")
    write_file("in/{name}", read_file_bytes("de.img") else panic("it was just built"))
    result = run_command(shlex.join(["factor", "en.img", "in/{name}", "-o", "out"]))
    if name.has_controls() or start is :unfinished {
      expect result.exit_code == 2 and result.stderr.contains("an edition can't be named")
    } else {
      expect result.exit_code == 0
      expect run_command(shlex.join(["verify", "de.img", "out/{name}", "-b", "out/base.img"]))
        == CommandResult {}
    }
  })
}

test "factor replaces nothing" with scenarios {
  with_examples(() => {
    expect run_command("factor en.img de.img -o out").exit_code == 0
    before = ["en.img", "out/base.img"].map(name => read_file_bytes(name))
    for out in ["out", "en.img"] {
      expect run_command("factor en.img ja.img -o {out}") == refusal(3, "{out}: it already exists")
    }

    expect ["en.img", "out/base.img"].map(name => read_file_bytes(name)) == before
  })
}

test "whatever fails, factor leaves every image or none" with scenarios {
  with_examples(() => check_all_or_nothing("factor en.img de.img -o out"))
}

test "factor fills an empty folder, with every image or none" with scenarios {
  with_examples(() => {
    make_folder("out")
    check_all_or_nothing("factor en.img de.img -o out")
  })
}

test "factor takes an empty folder, but not one that has an input in it" with scenarios {
  with_examples(() => {
    make_folder("empty")
    expect run_command("factor en.img de.img -o empty").exit_code == 0
    expect run_command("verify de.img empty/de.img -b empty/base.img") == CommandResult {}

    make_folder("in")
    expect run_command("build de.txt -o in/de.img") == CommandResult {}
    expect run_command("factor en.img in/de.img -o in") == refusal(3, "in: it already exists")
    expect read_file_bytes("in/de.img") == read_file_bytes("de.img")
    expect read_file_bytes("in/base.img") is none
  })
}

table Concurrent | arguments: Str {
  factor         | "factor en.img de.img -o out"
  factor_others  | "factor en.img ja.img -o out"
  rebuild        | "build ja.txt -o en.img"
  show           | "show out/en.img -b out/base.img"
}

test "two commands at once act as if one ran after the other" (
  first: Concurrent,
  second: Concurrent,
) with scenarios {
  with_examples(() => check_concurrent(first.arguments, second.arguments, busy: ["in progress"]))
}

test "every command refuses a damaged file, and says which" with scenarios {
  with_examples(() => {
    expect run_command("factor en.img de.img -o out").exit_code == 0
    (file, command) = each(
      ("de.img", "factor en.img de.img -o again"),
      ("de.img", "show de.img"),
      ("de.img", "verify de.img out/de.img -b out/base.img"),
      ("out/de.img", "show out/de.img -b out/base.img"),
      ("out/de.img", "verify de.img out/de.img -b out/base.img"),
      ("out/base.img", "show out/base.img"),
      ("out/base.img", "show out/de.img -b out/base.img"),
      ("out/base.img", "verify de.img out/de.img -b out/base.img"),
    )

    var bytes = read_file_bytes(file) else panic("it was just written")
    bytes[bytes.size - 5] ^= 1
    write_file(file, bytes)
    expect run_command(command)
      == refusal(1, "{file}: the checksum is wrong, so the image is damaged")
    expect read_file_bytes("again/base.img") is none
  })
}

test "verify accepts an edition's own original, and no other" with scenarios {
  with_examples(() => {
    expect run_command("factor en.img de.img ja.img -o out").exit_code == 0
    for name in ["en", "de", "ja"] {
      expect run_command("verify {name}.img out/{name}.img -b out/base.img") == CommandResult {}
    }

    difference = "the original's object at 204 has other contents"
    expect run_command("verify en.img out/de.img -b out/base.img")
      == refusal(1, "out/de.img: it doesn't read as en.img does: {difference}")
    expect run_command("verify out/en.img en.img -b out/base.img")
      == refusal(1, "out/en.img: this is an edition, not a whole image")
  })
}
