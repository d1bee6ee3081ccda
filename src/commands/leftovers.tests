// A save removes what a killed one left, so no run may take such a leftover as its input.
import server/scenarios {
  CommandResult, main_host, read_file_bytes, run_command, set_disk_fault, start_command, wait_for,
  write_file,
}
import ./machine {
  Naming, all_files, bytes_of, is_folder, make_link, name_for, refusal, with_shipped,
}

// Kills a `factor -o out` once it has written its images, and returns the folder that they're in.
fn kill_a_save() -> Text {
  set_disk_fault(:slow(1s))
  killed = start_command("factor en.img de.img -o out")
  wait_for(10m, () => written_folder() is not none)
  killed.signal(:kill)
  _ = killed.wait_for_exit(10m)
  set_disk_fault(:ok)
  written_folder() else panic("a killed run leaves its images")
}

// The folder among the leftovers that has the images, once they've been written.
fn written_folder() -> Text? {
  files = all_files().keys()
  last = try files.first_where(file => file.starts_with(".partial") and file.ends_with("/de.img"))
  last.trim_suffix("/de.img")
}

fn in_leftovers(file: Str) -> CommandResult {
  refusal(2, "{file}: this is among the leftovers of an unfinished save, so copy it out first")
}

test "a kept base in a killed run's leftovers is refused, and outlives a full disk" with scenarios {
  with_shipped(() => {
    base = "{kill_a_save()}/base.img"
    main_host().edit_disk((edit disk) => disk.free_bytes = 0)
    result = run_command("factor nl.img --keep {base} -o out")
    expect read_file_bytes(base) == bytes_of("v1/base.img")
    expect result == in_leftovers(base)
  })
}

test "an input in the leftovers is refused, even through a link" with scenarios {
  with_shipped(() => {
    input = "{kill_a_save()}/nl.img"
    write_file(input, bytes_of("nl.img"))
    make_link("link.img", input)
    result = run_command("factor en.img link.img -o out")
    expect read_file_bytes(input) == bytes_of("nl.img")
    expect result == in_leftovers("link.img") and not is_folder("out")
  })
}

test "the leftovers stay when a half-written image or a link in them is given" with scenarios {
  with_shipped(() => {
    tree = kill_a_save()
    write_file("{tree}/half.img", bytes_of("nl.img")[..100])
    expect run_command("factor {tree}/half.img -o out") == in_leftovers("{tree}/half.img")
    expect run_command("factor {tree}/fr.img -o out")
      == refusal(2, "{tree}/fr.img: no such file or folder")

    // The limits let no link lead out of the leftovers that a run would remove.
    make_link("{tree}/link.img", "/here/nl.img")
    expect run_command("factor {tree}/link.img -o out")
      == refusal(2, "{tree}/link.img: access is denied")
    expect written_folder() == tree
  })
}

test "once a base is copied out, it's kept and the leftovers are removed" with scenarios {
  with_shipped(() => {
    name = each("rescued.img", ".partial-tree-of-old")
    write_file(name, bytes_of("{kill_a_save()}/base.img"))
    expect run_command("factor nl.img -k {name} -o out").exit_code == 0
    expect bytes_of(name) == bytes_of("out/base.img") and not is_folder(".partial-tree-of-out")
  })
}

test "another folder's leftovers stay, and an image built in them is refused" with scenarios {
  with_shipped(() => {
    input = "{kill_a_save()}/nl.img"
    expect run_command("factor en.img -o other").exit_code == 0
    expect run_command("build nl.txt -o {input}") == CommandResult {}
    expect run_command("factor {input} --keep v1/base.img -o out") == in_leftovers(input)
    expect bytes_of(input) == bytes_of("nl.img") and not is_folder("out")
  })
}

// What a killed `build -o en.img` leaves, and the next one removes.
const leftover_file = ".en.img.25d4fc1ee6b37ae3.saving~"

test "build doesn't remove a source that has the name of its own leftovers" with scenarios {
  with_shipped(() => {
    write_file(leftover_file, bytes_of("de.txt"))
    result = run_command("build {leftover_file} -o en.img")
    expect read_file_bytes(leftover_file) == bytes_of("de.txt")
    expect result == in_leftovers(leftover_file)
  })
}

// Each way to give a file to a command. The file is a copy of `like`, and goes in place of FILE.
table Given  | like: Str     | command: Str {
  only_input | "nl.img"      | "factor FILE -o out"
  last_input | "nl.img"      | "factor en.img FILE -s icon -o out"
  elsewhere  | "nl.img"      | "factor FILE -o other"
  kept_base  | "v1/base.img" | "factor nl.img -k FILE -o out"
  kept_input | "nl.img"      | "factor v1/de.img FILE -k v1/base.img -o out"
  edition    | "v1/de.img"   | "factor FILE nl.img -k v1/base.img -o out"
  source     | "de.txt"      | "build FILE -o en.img"
  original   | "de.img"      | "verify FILE v1/de.img -b v1/base.img"
  shown      | "de.img"      | "show FILE"
}

// Where a file really is.
type Place = ordinary | lookalike | in_leftover_folder | in_written_folder | leftover_file

fn path_at(place: Place, tree: Str) -> Text {
  match place {
    :ordinary => "v1/given"
    :lookalike => "my.partial-tree-of-out/given"
    :in_leftover_folder => ".partial-tree-of-out/given"
    :in_written_folder => "{tree}/given"
    :leftover_file => leftover_file
  }
}

test "no run removes or changes a file that it's given, wherever that is and however it's named" (
  given: Given,
  place: Place,
  naming: Naming,
  is_disk_full: Bool,
) with scenarios {
  with_shipped(() => {
    path = path_at(place, kill_a_save())
    write_file(path, bytes_of(given.like))
    file = name_for(path, naming)
    if is_disk_full { set_disk_fault(:full, optional: true) }
    before = all_files()
    result = run_command(given.command.replace("FILE", file))
    expect read_file_bytes(path) == bytes_of(given.like)

    is_refused = match given {
      :original | :shown => false
      :source => place is :leftover_file
      else => place is not :ordinary | :lookalike
    }

    if is_refused {
      is_bad_name = file.ends_with(leftover_file) and given is not :kept_base | :source
      bad_name = refusal(2, "an edition can't be named {leftover_file}")
      expect result == if is_bad_name { bad_name } else { in_leftovers(file) }
      expect all_files() == before
    } else {
      saves = given is not :original | :shown
      expect result.exit_code == if saves and is_disk_full { 3 } else { 0 }
    }
  })
}
