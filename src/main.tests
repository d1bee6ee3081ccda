// What holds for all the commands. Each subject's own tests are in commands/, and like these they
// run the real main on a simulated machine.
import server/scenarios { check_concurrent, read_file_bytes, run_command, write_file }
import ./commands/machine { all_files, bytes_of, is_folder, refusal, with_examples, with_shipped }

// Runs a test's commands on a machine whose folder is empty.
pub fn with_machine(scene: fn()) { scenarios.run(main, autostart: false, scene) }

table Concurrent | arguments: Str {
  factor         | "factor en.img de.img -o out"
  factor_others  | "factor en.img ja.img -o out"
  keep           | "factor ja.img -k out/base.img -o next"
  share          | "factor en.img -s icon -o out"
  rebuild        | "build ja.txt -o en.img"
  show           | "show out/en.img -b out/base.img"
}

test "two commands at once act as if one ran after the other" (
  first: Concurrent,
  second: Concurrent,
) with scenarios {
  with_examples(() => check_concurrent(first.arguments, second.arguments, busy: ["in progress"]))
}

test "every command refuses a damaged file, and says which" with scenarios {
  with_examples(() => {
    expect run_command("factor en.img de.img -o out").exit_code == 0
    (file, command) = each(
      ("de.img", "factor en.img de.img -o again"),
      ("de.img", "factor en.img de.img -s unknown -o again"),
      ("de.img", "show de.img"),
      ("de.img", "verify de.img out/de.img -b out/base.img"),
      ("out/de.img", "show out/de.img -b out/base.img"),
      ("out/de.img", "verify de.img out/de.img -b out/base.img"),
      ("de.img", "factor de.img -k out/base.img -o again"),
      ("out/de.img", "factor en.img out/de.img -k out/base.img -o again"),
      ("out/base.img", "factor de.img -k out/base.img -o again"),
      ("out/base.img", "show out/base.img"),
      ("out/base.img", "show out/de.img -b out/base.img"),
      ("out/base.img", "verify de.img out/de.img -b out/base.img"),
    )

    var bytes = bytes_of(file)
    bytes[bytes.size - 5] ^= 1
    write_file(file, bytes)
    expect run_command(command)
      == refusal(1, "{file}: the checksum is wrong, so the image is damaged")
    expect read_file_bytes("again/base.img") is none
  })
}

test "an option that's given twice is refused, however it's spelled" with scenarios {
  with_shipped(() => {
    before = all_files()
    for (command, long, short, value) in [
      ("factor en.img", "--out", "-o", "v2"),
      ("factor en.img -o v2", "--min-editions", "-m", "2"),
      ("factor en.img -o v2", "--keep", "-k", "v1/base.img"),
      ("build en.txt", "--out", "-o", "new.img"),
      ("verify en.img v1/en.img", "--base", "-b", "v1/base.img"),
      ("show v1/en.img", "--base", "-b", "v1/base.img"),
    ] {
      for first in ["{long} 3", "{short} 3", "{long}={value}", "{short}{value}"] {
        for second in [long, short] {
          expect run_command("{command} {first} {second} {value}")
            == refusal(2, "{long} was given twice (see --help)")
        }
      }
    }

    expect all_files() == before and not is_folder("v2")
  })
}
