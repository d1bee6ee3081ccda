// These tests run the real main on a simulated machine.
import server/scenarios { CommandResult, check_all_or_nothing, read_file, run_command, write_file }

const english: [u8] = embed "../examples/en.txt"
const german: [u8] = embed "../examples/de.txt"
const japanese: [u8] = embed "../examples/ja.txt"

// Runs a test's commands on a machine that has the examples, and an image built from each.
fn with_examples(scene: fn()) {
  files = [("en.txt", english), ("de.txt", german), ("ja.txt", japanese)]
  scenarios.run(main, autostart: false, files: files, () => {
    for name in ["en", "de", "ja"] {
      expect run_command("build {name}.txt -o {name}.img") == CommandResult {}
    }

    scene()
  })
}

fn refusal(exit_code: Int, message: Str) -> CommandResult {
  CommandResult { exit_code, stderr: "editions: {message}\n" }
}

test "build says what's wrong, and writes nothing" with scenarios {
  with_examples(() => {
    write_file("typo.txt", "type text\nroot a\na = txt\n")
    expect run_command("build typo.txt -o x")
      == refusal(1, "typo.txt: line 3: there's no type named txt")
    expect run_command("build en.img -o x") == refusal(1, "en.img: this isn't UTF-8 text")
    expect run_command("build fr.txt -o x") == refusal(2, "fr.txt: no such file or folder")
    expect run_command("build en.txt -o ./en.txt") == refusal(2, "--out is the source itself")
    expect run_command("build en.txt -o no/x") == refusal(3, "no/x: no such file or folder")
    expect read_file("x") is none
  })
}

test "whatever fails, build leaves the old image or the new one" with scenarios {
  with_examples(() => check_all_or_nothing("build de.txt -o en.img"))
}

test "show prints an image, and refuses what isn't one" with scenarios {
  with_examples(() => {
    expect run_command("show ja.img").stdout.contains(`= text "ジョグ"`)
    expect run_command("show en.txt") == refusal(1, "en.txt: this isn't an image")
    expect run_command("show en.img --base de.img")
      == refusal(1, "de.img: this is a whole image, not a base")
  })
}
