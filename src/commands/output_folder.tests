// The folder that `factor` saves: it's whole or absent, replaces nothing, and never changes hands.
import file_details
import system
import server/scenarios {
  CommandResult, check_all_or_nothing, main_host, read_file_bytes, run_command, write_file,
}
import unix { Metadata }
import ./machine {
  all_files, bytes_of, is_folder, make_folder, make_link, refusal, with_examples, with_pendants,
  with_shipped,
}

test "whatever fails, factor leaves every image or none" with scenarios {
  with_examples(() => check_all_or_nothing("factor en.img de.img -o out"))
}

test "whatever fails, factor --keep leaves every image or none" with scenarios {
  with_shipped(() => check_all_or_nothing("factor v1/en.img nl.img -k v1/base.img -o v2"))
}

test "whatever fails, factor --share leaves every image or none" with scenarios {
  with_pendants(() => check_all_or_nothing("factor en.img -s mode -o v1"))
}

test "factor replaces nothing" with scenarios {
  with_examples(() => {
    expect run_command("factor en.img de.img -o out").exit_code == 0
    before = all_files()
    for out in ["out", "en.img"] {
      expect run_command("factor en.img ja.img -o {out}") == refusal(3, "{out}: it already exists")
    }

    expect all_files() == before
  })
}

test "factor --keep doesn't write into the folder that shipped" with scenarios {
  with_shipped(() => {
    before = bytes_of("v1/base.img")
    expect run_command("factor nl.img -k v1/base.img -o v1") == refusal(3, "v1: it already exists")
    expect bytes_of("v1/base.img") == before and read_file_bytes("v1/nl.img") is none
  })
}

test "factor fills an empty folder, with every image or none" with scenarios {
  with_examples(() => {
    make_folder("out")
    check_all_or_nothing("factor en.img de.img -o out")
  })
}

test "factor takes an empty folder, but not one that has an input in it" with scenarios {
  with_examples(() => {
    make_folder("empty")
    expect run_command("factor en.img de.img -o empty").exit_code == 0
    expect run_command("verify de.img empty/de.img -b empty/base.img") == CommandResult {}

    make_folder("in")
    expect run_command("build de.txt -o in/de.img") == CommandResult {}
    expect run_command("factor en.img in/de.img -o in") == refusal(3, "in: it already exists")
    expect bytes_of("in/de.img") == bytes_of("de.img")
    expect read_file_bytes("in/base.img") is none
  })
}

data Rights { user: Int, group: Int, mode: Int }

fn make_folder_with(name: Str, rights: Rights) {
  make_folder(name)
  main_host().run_function(() => {
    file_details.chown(system.any_path(name), rights.user, rights.group)
    file_details.chmod(system.any_path(name), rights.mode)
  })
}

fn metadata_of(name: Str) -> Metadata {
  found = main_host().run_function(() => file_details.metadata(system.any_path(name), false))
  found else panic("{name} is missing")
}

fn not_handed_over(folder: Str) -> CommandResult {
  reason = "the saved folder wouldn't have this one's owner and group, so name a new folder"
  refusal(3, "{folder}: {reason}")
}

test "an empty folder that has another group or owner is left as it is" with scenarios {
  with_shipped(() => {
    (user, group) = each((0, 55), (1000, 0))
    make_folder_with("out", Rights { user, group, mode: 0o2750 })
    before = metadata_of("out")
    result = run_command("factor en.img de.img -o out")
    expect metadata_of("out").group == group and metadata_of("out").inode == before.inode
    expect result == not_handed_over("out")
  })
}

test "another user's folder still just exists, if it's full or behind a link" with scenarios {
  with_shipped(() => {
    for name in ["full", "empty"] {
      make_folder_with(name, Rights { user: 1000, group: 55, mode: 0o755 })
    }

    write_file("full/note", "")
    make_link("link", "empty")
    for out in ["full", "link"] {
      expect run_command("factor en.img -o {out}") == refusal(3, "{out}: it already exists")
    }

    expect run_command("factor en.txt -o empty") == refusal(1, "en.txt: this isn't an image")
  })
}

table Id  | number: Int {
  mine    | 0
  release | 55
  other   | 1000
}

// A new folder is saved beside the empty one, to see whose a saved folder really is there. On
// the simulated disk a set-group-ID parent doesn't pass its group on, so test/owners.sh tries that.
test "an empty folder is taken just when that changes neither its owner nor its group" (
  owner: Id,
  group: Id,
  parent_group: Id,
  is_setgid: Bool,
) with scenarios {
  with_shipped(() => {
    make_folder_with("p", Rights { user: 0, group: parent_group.number, mode: 0o775 })
    mode = if is_setgid { 0o2750 } else { 0o750 }
    make_folder_with("p/out", Rights { user: owner.number, group: group.number, mode })
    (options, out) = each(("", "p/out"), ("-s icon", "p/out/"), ("-k v1/base.img", "/here/p/out"))
    expect run_command("factor en.img {options} -o p/new").exit_code == 0
    (before, fresh) = (metadata_of("p/out"), metadata_of("p/new"))
    result = run_command("factor en.img {options} -o {out}")
    after = metadata_of("p/out")
    expect (after.user, after.group) == (before.user, before.group)
    if (fresh.user, fresh.group) == (before.user, before.group) {
      expect result.exit_code == 0 and bytes_of("p/out/en.img") == bytes_of("p/new/en.img")
    } else {
      expect result == not_handed_over(out) and not is_folder("p/.partial-tree-of-out")
      expect (after.inode, after.mode, after.changed) == (before.inode, before.mode, before.changed)
    }
  })
}
