// `factor --share`, which puts whole types in the base, and says what it had to hold back.
import random
import server/scenarios { CommandResult, read_file_bytes, run_command, write_file }
import ./machine { build_image, build_other, bytes_of, refusal, with_pendants, with_shipped }
import ../main { with_machine }
import ../model

test "one language ships with a type in its base, and the next one uses it" with scenarios {
  with_pendants(() => {
    shipped = """
      image     objects before  after  bytes before  after
      base.img               -      4             -    216
      en.img                13      9           356    172
      total                 13     13           356    388

      """

    expect run_command("factor en.img --share mode -o v1") == CommandResult { stdout: shipped }
    expect run_command("show v1/base.img").stdout.count(" = mode ") == 2
    expect run_command("show v1/base.img").stdout.count(" = icon ") == 2

    added = """
      image     objects before  after  bytes before  after
      base.img               -      4             -    216
      de.img                13      9           360    176
      total                 13     13           360    392
      unused bytes in the base: 0
      total bytes with a new base: 392

      """

    expect run_command("factor de.img --keep v1/base.img -o v2") == CommandResult { stdout: added }
    expect bytes_of("v2/base.img") == bytes_of("v1/base.img")
    expect run_command("factor en.img --keep v1/base.img -o again").exit_code == 0
    expect bytes_of("again/en.img") == bytes_of("v1/en.img")
  })
}

test "--share adds to what enough editions use, in any order of its types" with scenarios {
  with_pendants(() => {
    texts = """
      image     objects before  after  bytes before  after
      base.img               -     11             -    324
      en.img                13      4           356     96
      de.img                13      4           360     96
      total                 26     19           716    516

      """

    expect run_command("factor en.img de.img -s text -o v3") == CommandResult { stdout: texts }

    stdout = """
      image     objects before  after  bytes before  after
      base.img               -      8             -    276
      en.img                13      7           356    144
      de.img                13      7           360    144
      total                 26     22           716    564

      """

    expect run_command("factor en.img de.img -m 3 -s icon --share text -s icon -o v4")
      == CommandResult { stdout }
    expect run_command("factor en.img de.img -m 3 -s text -s icon -o again")
      == CommandResult { stdout }
    for name in ["base", "en", "de"] {
      expect bytes_of("again/{name}.img") == bytes_of("v4/{name}.img")
    }
  })
}

test "factor --share says what's wrong, and writes nothing" with scenarios {
  with_shipped(() => {
    build_other()
    for (arguments, expected) in [
      ("en.img de.img -s icon -s Mode", refusal(2, "--share: there's no type named Mode")),
      ("en.img -s b -s icon -s a -s b", refusal(2, "--share: there's no type named a or b")),
      ("en.img -s icon,text", refusal(2, "--share: there's no type named icon,text")),
      ("en.img other.img -s Mode", refusal(1, "other.img: its types aren't those of en.img")),
      ("other.img en.img -s icon", refusal(1, "en.img: its types aren't those of other.img")),
      ("en.img de.txt -s 'no name'", refusal(1, "de.txt: this isn't an image")),
      ("en.img fr.img -s Mode", refusal(2, "fr.img: no such file or folder")),
      (
        "de.img -s icon --keep v1/base.img",
        refusal(2, "--share can't be used with --keep (see --help)"),
      ),
    ] {
      expect run_command("factor -o v5 {arguments}") == expected
      expect read_file_bytes("v5/base.img") is none
    }
  })
}

fn held_back(name: Str, count: Str) -> Text {
  "editions: --share {name}: {count} held back, as marked or leading to a marked object\n"
}

test "--share leaves the writable limit in its edition, with what leads to it" with scenarios {
  with_pendants(() => {
    stdout = """
      image     objects before  after  bytes before  after
      base.img               -     10             -    308
      en.img                13      3           356     80
      total                 13     13           356    388

      """

    (options, stderr) = each(
      ("-s menu -s state", held_back("menu", "1") + held_back("state", "1")),
      ("-s item -s state", held_back("item", "1") + held_back("state", "1")),
      ("-s item -s icon", held_back("item", "1")),
    )

    expect run_command("factor en.img {options} -o v1") == CommandResult { stdout, stderr }
    expect run_command("verify en.img v1/en.img -b v1/base.img") == CommandResult {}
  })
}

test "--share says so when it has shared nothing" with scenarios {
  with_pendants(() => {
    objects = "a = icon s \"pixels\"\nwritable s = state"
    build_image("x", "type state\ntype icon state\nroot a\n{objects}")
    result = run_command("factor x.img --share icon -o v1")
    expect result.exit_code == 0 and result.stderr == held_back("icon", "1")
  })
}

test "what's held back is summed over the editions, sorted, and said only after saving"
    with scenarios {
  with_pendants(() => {
    command = "factor en.img de.img -s state -s menu -s text -s item -s state -o v1"
    expect run_command(command).stderr
      == held_back("item", "2") + held_back("menu", "2") + held_back("state", "2")
    expect run_command(command) == refusal(3, "v1: it already exists")
  })
}

// The model counts each edition's reachable nodes that no base can hold, and equal ones just once.
test "--share reports each named type that the model holds back, and no other" (seed: u64)
    with scenarios {
  var rng = random.new(seed)
  family = model.random_family(rng.next())
  (names, equal) = (family.random_names(edit rng), family.equal_pairs())
  held = family.reachable().filter(node => not family.fits_a_base(node))
  stored = held.filter(node => not held.any(other => other < node and equal.has((other, node))))
  var stderr = ""
  for shape in 0..family.shapes.size {
    count = stored.count(node => family.nodes[node].shape == shape)
    if names.has("t{shape}") and count > 0 { stderr.add(held_back("t{shape}", "{count}")) }
  }

  with_machine(() => {
    var command = "factor -o out -m {2 + seed % 2} -s {names.join(" -s ")}"
    for index, original in family.images() {
      write_file("{index}.img", original.bytes)
      command.add(" {index}.img")
    }

    result = run_command(command)
    expect result.exit_code == 0 and result.stderr == stderr
  })
}
