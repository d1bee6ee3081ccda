// `show` and `verify`, which only read.
import server/scenarios { CommandResult, run_command }
import ./machine { build_image, refusal, with_examples }

test "show prints an image, and refuses what isn't one" with scenarios {
  with_examples(() => {
    expect run_command("show ja.img").stdout.contains(`= text "ジョグ"`)
    expect run_command("show en.txt") == refusal(1, "en.txt: this isn't an image")
    expect run_command("show en.img --base de.img")
      == refusal(1, "de.img: this is a whole image, not a base")
  })
}

test "another release's base is refused, even if its records end in a CRC-32" with scenarios {
  with_examples(() => {
    // The last four bytes of each are zlib.crc32 of the rest.
    for (release, record) in [
      ("old", `max_speed=0250\x6b\x61\x59\xc5`),
      ("new", `max_speed=2000\xcb\x89\xa3\x11`),
    ] {
      for name in ["en", "de"] {
        build_image(name, "type n *...\nroot a\na = n b \"{name}\"\nb = n \"{record}\"")
      }

      expect run_command("factor en.img de.img -o {release}").exit_code == 0
    }

    expect run_command("show old/en.img -b new/base.img")
      == refusal(1, "old/en.img: this edition was made for another base")
  })
}

test "verify accepts an edition's own original, and no other" with scenarios {
  with_examples(() => {
    expect run_command("factor en.img de.img ja.img -o out").exit_code == 0
    for name in ["en", "de", "ja"] {
      expect run_command("verify {name}.img out/{name}.img -b out/base.img") == CommandResult {}
    }

    difference = "the original's object at 204 has other contents"
    expect run_command("verify en.img out/de.img -b out/base.img")
      == refusal(1, "out/de.img: it doesn't read as en.img does: {difference}")
    expect run_command("verify out/en.img en.img -b out/base.img")
      == refusal(1, "out/en.img: this is an edition, not a whole image")
  })
}
