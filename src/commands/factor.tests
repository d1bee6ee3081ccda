// `factor` with a new base: what it saves and prints, and the inputs that it refuses.
import shlex
import server/scenarios { CommandResult, read_file_bytes, run_command, write_file }
import ./machine { build_other, bytes_of, make_folder, refusal, with_examples }

test "factor writes the base and the editions, and says how large they are" with scenarios {
  with_examples(() => {
    stdout = """
      image     objects before  after  bytes before  after
      base.img               -     12             -    576
      en.img                19      7           700    156
      de.img                19      7           716    172
      ja.img                19      9           724    212
      total                 57     35         2,140  1,116

      """

    expect run_command("factor en.img ./de.img ja.img -o out") == CommandResult { stdout }
    expect bytes_of("out/ja.img").size == 212
    expect run_command("show out/de.img -b out/base.img").stdout.contains("Hauptmenü")

    // Only English and German have the word "Stop".
    expect run_command("show out/base.img").stdout.contains(`"Stop"`)
    expect run_command("factor en.img de.img ja.img -o all --min-editions 3").exit_code == 0
    expect run_command("show all/en.img -b all/base.img").stdout.contains(`at_164 = text "Stop"`)
    expect run_command("show out/en.img -b all/base.img")
      == refusal(1, "out/en.img: this edition was made for another base")
  })
}

test "factor says what's wrong, and writes nothing" with scenarios {
  with_examples(() => {
    build_other()
    for (arguments, expected) in [
      ("en.img other.img", refusal(1, "other.img: its types aren't those of en.img")),
      ("en.img de.txt", refusal(1, "de.txt: this isn't an image")),
      ("en.img fr.img", refusal(2, "fr.img: no such file or folder")),
      ("en.img old/en.img", refusal(2, "two outputs would both be named en.img")),
      ("en.img base.img", refusal(2, "two outputs would both be named base.img")),
      ("en.img de.img -m 1", refusal(2, "--min-editions: must be 2 or more (see --help)")),
    ] {
      expect run_command("factor -o out {arguments}") == expected
      expect read_file_bytes("out/base.img") is none
    }
  })
}

test "an input with a control character in its name is the one that's blamed" with scenarios {
  with_examples(() => {
    expect run_command("build de.txt -o 'de.img\r'") == CommandResult {}
    expect run_command("factor en.img 'de.img\r' -o out")
      == refusal(2, `an edition can't be named de.img\x0d`)
  })
}

table NameStart | text: Str {
  plain         | "de"
  hidden        | "."
  dashed        | "-"
  leftover      | ".partial-tree-of-out"
}

test "an edition keeps its file's name, or the name is refused as a wrong command line" (
  start: NameStart,
  rest: Text,
) with scenarios {
  // No file's name has a slash or a zero byte, or more than 255 bytes.
  name = "{start.text}{rest.replace("/", "").replace("\0", "").first_bytes(200)}.img"
  with_examples(() => {
    make_folder("in")
    write_file("in/{name}", bytes_of("de.img"))
    result = run_command(shlex.join(["factor", "en.img", "in/{name}", "-o", "out"]))
    if name.has_controls() or start is :leftover {
      expect result.exit_code == 2 and result.stderr.contains("an edition can't be named")
    } else {
      expect result.exit_code == 0
      expect run_command(shlex.join(["verify", "de.img", "out/{name}", "-b", "out/base.img"]))
        == CommandResult {}
    }
  })
}
