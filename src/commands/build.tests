// `build`: what it says of a bad source, and what it may replace.
import file_details
import server/scenarios {
  CommandResult, check_all_or_nothing, check_concurrent, main_host, read_file, run_command,
  write_file,
}
import ./machine {
  Naming, bytes_of, make_folder, name_for, refusal, small_menu, with_examples, with_shipped,
}

test "build says what's wrong, and writes nothing" with scenarios {
  with_examples(() => {
    write_file("typo.txt", "type text\nroot a\na = txt\n")
    expect run_command("build typo.txt -o x")
      == refusal(1, "typo.txt: line 3: there's no type named txt")
    write_file("typo.txt", small_menu("Jog").replace("menu jog next", "menu jog label"))
    expect run_command("build typo.txt -o x")
      == refusal(1, "typo.txt: line 5: label has the type text, which its slot doesn't take")
    expect run_command("build en.img -o x") == refusal(1, "en.img: this isn't UTF-8 text")
    expect run_command("build fr.txt -o x") == refusal(2, "fr.txt: no such file or folder")
    expect run_command("build en.txt -o ./en.txt") == refusal(2, "--out is the source itself")
    expect run_command("build en.txt -o no/x") == refusal(3, "no/x: no such file or folder")
    expect read_file("x") is none
  })
}

test "whatever fails, build leaves the old image or the new one" with scenarios {
  with_examples(() => check_all_or_nothing("build de.txt -o {each("en.img", "new.img")}"))
}

test "two builds of one new image both succeed" with scenarios {
  with_examples(() => check_concurrent("build de.txt -o new.img", "build ja.txt -o new.img"))
}

fn not_replaced(file: Str, kind: Str) -> CommandResult {
  refusal(2, "{file}: this is {kind}, so it won't be replaced")
}

test "build doesn't replace a base or an edition that has shipped" with scenarios {
  with_shipped(() => {
    (file, kind) = each(("v1/base.img", "a base"), ("v1/en.img", "an edition"))
    result = run_command("build de.txt -o {file}")
    expect run_command("verify en.img v1/en.img --base v1/base.img") == CommandResult {}
    expect result == not_replaced(file, kind)
  })
}

test "build reports a fault in its source first, and leaves an output that it can't read"
    with scenarios {
  with_shipped(() => {
    before = bytes_of("v1/base.img")
    write_file("typo.txt", "type text\nroot a\na = txt\n")
    expect run_command("build typo.txt -o v1/base.img")
      == refusal(1, "typo.txt: line 3: there's no type named txt")

    main_host().run_function(() => file_details.chmod("v1/base.img", 0o200))
    expect run_command("build de.txt -o v1/base.img") == refusal(3, "v1/base.img: access is denied")
    expect bytes_of("v1/base.img") == before
  })
}

test "a base's header is known by its first 12 bytes, whatever its version" with scenarios {
  with_shipped(() => {
    header = "OBME....{each("\u{1}", "\u{2}")}\0\u{1}\0"
    write_file("stub", header)
    expect run_command("build de.txt -o stub") == not_replaced("stub", "a base")
    write_file("stub", each(header[..11], header.replace("OBME", "OBMF")))
    expect run_command("build de.txt -o stub") == CommandResult {}
  })
}

type Harm = unharmed | cut(size: Offset) | flipped(at: Offset, bit: Bit) | added_to
type Offset = Int where 0 <= it < 40
type Bit = Int where 0 <= it < 8

table Found | file: Str {
  base      | "v1/base.img"
  edition   | "v1/en.img"
  whole     | "en.img"
  text      | "en.txt"
}

// What a header says that its file is, if it's one that has to stay. This is from FORMAT.md.
fn shipped_kind(bytes: [u8]) -> Str? {
  if not bytes.starts_with("OBME") { return none }
  match try bytes.le16(10) {
    1 => "a base"
    2 => "an edition"
    else => none
  }
}

test "no command replaces a base or an edition at its output, and build replaces all else" (
  found: Found,
  harm: Harm,
  naming: Naming,
) with scenarios {
  with_shipped(() => {
    var bytes = bytes_of(found.file)
    match harm {
      :unharmed => {}
      :cut(size) => bytes.truncate(size)
      :flipped(at, bit) => bytes[at] ^= u8(1) << bit
      :added_to => bytes.push(0)
    }

    make_folder(".partial-tree-of-out")  // The roundabout name goes through it.
    write_file("v1/found", bytes)
    out = name_for("v1/found", naming)
    for options in ["", "-s icon", "-k v1/base.img"] {
      expect run_command("factor nl.img {options} -o {out}").exit_code == 3
      expect bytes_of("v1/found") == bytes
    }

    result = run_command("build de.txt -o {out}")
    if shipped_kind(bytes) is some(kind) {
      expect bytes_of("v1/found") == bytes and result == not_replaced(out, kind)
    } else {
      expect bytes_of("v1/found") == bytes_of("de.img") and result == CommandResult {}
    }
  })
}

test "build doesn't replace a base that factor saves meanwhile" with scenarios {
  with_examples(() => {
    check_concurrent("build ja.txt -o out/base.img", "factor en.img de.img -o out")

    // An empty folder may be swapped away just as build has opened it, and then build saves
    // nothing.
    make_folder("empty")
    check_concurrent("build ja.txt -o empty/base.img", "factor en.img de.img -o empty", busy: [
      "no such file or folder",
    ])
  })
}
