// `show` and `verify`, which only read.
import server/scenarios { CommandResult, run_command }
import ./machine { build_image, refusal, small_menu, with_examples }
import ../main { with_machine }

// Two small menus are factored into out. Each loses the object that nothing leads to.
fn with_small_menus(scene: fn()) {
  stdout = """
    image     objects before  after  bytes before  after
    base.img               -      2             -    120
    en.img                 7      4           188     88
    de.img                 7      4           196     96
    total                 14     10           384    304

    """

  with_machine(() => {
    build_image("en", small_menu("Jog"))
    build_image("de", small_menu("Rückwärts"))
    expect run_command("factor en.img de.img -o out") == CommandResult { stdout }
    scene()
  })
}

test "show lists a whole image, a base, and an edition with its part of the base" with scenarios {
  types = "type text\ntype item text *\ntype menu item...\n"
  whole = """
    root at_92
    at_92 = menu at_108 at_124
    at_108 = item at_140 at_164
    at_124 = item at_152 at_124
    at_140 = text "Jog"
    at_152 = text "\\x1b>"
    writable at_164 = text "\\xfa\\x00"
    at_176 = text "Old"

    """

  shared = """
    base_92 = item base_108 base_92
    base_108 = text "\\x1b>"

    """

  german = """
    root at_32
    at_32 = menu at_48 base_92
    at_48 = item at_64 at_84
    at_64 = text "Rückwärts"
    writable at_84 = text "\\xfa\\x00"

    """

  with_small_menus(() => {
    expect run_command("show en.img") == CommandResult { stdout: types + whole }
    expect run_command("show out/base.img") == CommandResult { stdout: "{types}root -\n{shared}" }
    expect run_command("show out/de.img --base out/base.img")
      == CommandResult { stdout: types + german + shared }
  })
}

test "show prints an image, and refuses what isn't one" with scenarios {
  with_examples(() => {
    expect run_command("show ja.img").stdout.contains(`= text "ジョグ"`)
    expect run_command("show en.txt") == refusal(1, "en.txt: this isn't an image")
    expect run_command("show en.img --base de.img")
      == refusal(1, "de.img: this is a whole image, not a base")
  })
}

test "another release's base is refused, even if its records end in a CRC-32" with scenarios {
  with_examples(() => {
    // The last four bytes of each are zlib.crc32 of the rest.
    for (release, record) in [
      ("old", `max_speed=0250\x6b\x61\x59\xc5`),
      ("new", `max_speed=2000\xcb\x89\xa3\x11`),
    ] {
      for name in ["en", "de"] {
        build_image(name, "type n *...\nroot a\na = n b \"{name}\"\nb = n \"{record}\"")
      }

      expect run_command("factor en.img de.img -o {release}").exit_code == 0
    }

    expect run_command("show old/en.img -b new/base.img")
      == refusal(1, "old/en.img: this edition was made for another base")
  })
}

test "verify accepts an edition's own original, and no other" with scenarios {
  with_examples(() => {
    expect run_command("factor en.img de.img ja.img -o out").exit_code == 0
    for name in ["en", "de", "ja"] {
      expect run_command("verify {name}.img out/{name}.img -b out/base.img") == CommandResult {}
    }

    difference = "the original's object at 204 has other contents"
    expect run_command("verify en.img out/de.img -b out/base.img")
      == refusal(1, "out/de.img: it doesn't read as en.img does: {difference}")
    expect run_command("verify out/en.img en.img -b out/base.img")
      == refusal(1, "out/en.img: this is an edition, not a whole image")
  })
}

test "verify names the original's object that differs" with scenarios {
  with_small_menus(() => {
    difference = "the original's object at 140 has other contents"
    expect run_command("verify en.img out/de.img --base out/base.img")
      == refusal(1, "out/de.img: it doesn't read as en.img does: {difference}")
  })
}
