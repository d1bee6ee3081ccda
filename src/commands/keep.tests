// `factor --keep`, which makes editions for a base that has shipped.
import server/scenarios { CommandResult, read_file_bytes, run_command, write_file }
import ./machine { build_image, build_other, bytes_of, refusal, with_examples, with_shipped }
import ../samples

test "a language is added to a kept base, and then a full release is put together" with scenarios {
  with_shipped(() => {
    added = """
      image     objects before  after  bytes before  after
      base.img               -      7             -    264
      nl.img                15      8           396    160
      total                 15     15           396    424
      unused bytes in the base: 28
      total bytes with a new base: 396

      """

    expect run_command("factor nl.img --keep v1/base.img -o v2") == CommandResult { stdout: added }
    expect run_command("verify nl.img v2/nl.img --base v1/base.img") == CommandResult {}

    full = """
      image     objects before  after  bytes before  after
      base.img               -      7             -    264
      en.img                 6      6           124    124
      de.img                13      6           360    128
      nl.img                15      8           396    160
      total                 34     27           880    676
      unused bytes in the base: 0
      total bytes with a new base: 660

      """

    expect run_command("factor v1/en.img de.img nl.img -k v1/base.img -o v3")
      == CommandResult { stdout: full }
    expect bytes_of("v2/base.img") == bytes_of("v1/base.img")
    for name in ["base", "en", "de"] {
      expect bytes_of("v3/{name}.img") == bytes_of("v1/{name}.img")
    }

    expect bytes_of("v3/nl.img") == bytes_of("v2/nl.img")
  })
}

test "the figures for a new base have commas" with scenarios {
  with_examples(() => {
    large = "lost = icon \"{"x".repeat(2000)}\"\nroot lost"
    build_image("big", bytes_of("en.txt").replace("root main", large))
    write_file("same.img", bytes_of("big.img"))
    expect run_command("factor big.img same.img -o v1").exit_code == 0
    expect run_command("factor en.img de.img ja.img -k v1/base.img -o v2").stdout
      .ends_with("\nunused bytes in the base: 2,008\ntotal bytes with a new base: 1,116\n")
  })
}

test "a base with no fingerprint is kept without one, under any name" with scenarios {
  with_shipped(() => {
    var bytes = bytes_of("v1/base.img")
    bytes.store_le32(20, 0)
    samples.mend_checksum(edit bytes)
    write_file("old.bin", bytes)
    expect run_command("factor nl.img -k old.bin -o v2").exit_code == 0
    expect bytes_of("v2/base.img") == bytes
    expect run_command("verify nl.img v2/nl.img -b old.bin") == CommandResult {}
  })
}

test "factor --keep says what's wrong, and writes nothing" with scenarios {
  with_shipped(() => {
    build_other()
    expect run_command("factor en.img nl.img -o v2").exit_code == 0
    write_file("shared.img", bytes_of("v1/base.img"))
    write_file("twice.img", samples.sample_base(`a = n b; b = n a`).bytes)
    write_file("n.img", samples.sample(`a = n`).bytes)
    both = refusal(2, "--min-editions can't be used with --keep (see --help)")
    for (arguments, expected) in [
      ("nl.img --keep de.img", refusal(1, "de.img: this is a whole image, not a base")),
      ("nl.img -k v1/de.img", refusal(1, "v1/de.img: this is an edition, not a base")),
      ("n.img -k twice.img", refusal(1, "twice.img: the objects at 52 and 64 are equal")),
      ("shared.img -k v1/base.img", refusal(1, "shared.img: this is a base, not a whole image")),
      ("v2/nl.img -k v1/base.img", refusal(1, "v2/nl.img: this edition was made for another base")),
      (
        "v1/en.img other.img nl.img -k v1/base.img",
        refusal(1, "other.img: its types aren't those of v1/base.img"),
      ),
      ("v1/en.img de.img", refusal(1, "v1/en.img: this is an edition, not a whole image")),
      ("nl.img -k v0/base.img", refusal(2, "v0/base.img: no such file or folder")),
      ("fr.img -k v1/base.img", refusal(2, "fr.img: no such file or folder")),
      ("en.img v1/en.img -k v1/base.img", refusal(2, "two outputs would both be named en.img")),
      ("v1/base.img -k v1/base.img", refusal(2, "two outputs would both be named base.img")),
      ("nl.img -k v1/base.img -m 2", both),
      ("nl.img -m 3 -k v1/base.img", both),
    ] {
      expect run_command("factor -o v4 {arguments}") == expected
      expect read_file_bytes("v4/base.img") is none
    }
  })
}
