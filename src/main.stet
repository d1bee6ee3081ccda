// The command line, and the steps of each command. Only the modules in disk/ read or write files.
import cli
import file_trees
import io
import system
import ./classes { TooManyObjects }
import ./compare
import ./disk/leftovers
import ./disk/loading { came_from }
import ./disk/output_folder { save_all }
import ./disk/output_image { save_image }
import ./factor { DifferentTypes, EqualObjects, Threshold, UnknownTypes }
import ./failure { Failure, bad_input, bad_inputs, bad_usage, unwritable }
import ./image { Image }
import ./listing
import ./naming
import ./rules
import ./source
import ./summary
import ./writer { TooLarge }

// Factors linked data images into one shared base and a small image for each edition.
type Command =
  | factor(images: Files, Factor)  // split whole images into a base and editions
  | verify(original: cli.File, edition: cli.File, Verify)  // check that two images read the same
  | build(source: cli.File, Build)  // make a whole image from its text form
  | show(image: cli.File, Show)  // check an image, and print it in the text form

type Files = List<cli.File> where it.size > 0

data Factor {
  out: cli.File,          // a new or empty folder for base.img and the editions
  threshold: Threshold?,  // share an object if N editions or more use it (2 by default)
  keep: cli.File?,        // make editions for this base; its own editions may be inputs too
  share: List<Text>,      // put this type's objects in the base, with all that they lead to
}
  where threshold is none or keep is none, "--min-editions can't be used with --keep",
    share.is_empty() or keep is none, "--share can't be used with --keep"

data Verify {
  base: cli.File,  // the edition's base
}

data Build {
  out: cli.File,  // the image to write
}

data Show {
  base: cli.File?,  // the base, if the image is an edition
}

Command is cli.Cli

Factor is cli.Cli {
  out as "-o --out FOLDER",
  threshold as "-m --min-editions N",
  keep as "-k --keep BASE",
  share as "-s --share TYPE"
}

Show is cli.Cli { base as "-b --base BASE" }
Verify is cli.Cli { base as "-b --base BASE" }
Build is cli.Cli { out as "-o --out IMAGE" }

fn factor_files(files: Files, options: Factor) {
  // Nothing is saved but a result that has passed its checks, against the files that were named.
  claim before save_all(_, _, saved) {
    any loading.load_inputs(from, base) returned inputs {
      identical(from, files) and match options.keep {
        some(base_file) => base is some(kept)
          and came_from(kept, base_file)
          and factor.keeps_the_base(kept, inputs, saved)
        none => factor.keeps_the_rules(inputs, saved)
      }
    }
  }

  claim before save_all(_, _, saved) {
    if options.keep is none {
      last factor.factor returned checked and identical(saved, checked)
    }
  }

  // Nothing is saved unless every input declares every type that --share names.
  claim before save_all(_, _, _) {
    any loading.load_inputs(from, _) returned inputs {
      identical(from, files)
        and every input in inputs { factor.declares_all(input.types, options.share) }
    }
  }

  claim if succeeds { save_all returned _ }

  names = naming.edition_names(files)
  if options.keep is some(base_file) { leftovers.check_for_factor(base_file) }
  for file in files { leftovers.check_for_factor(file) }
  base: Image? = if options.keep is some(base_file) { loading.load_base(base_file) } else { none }
  inputs = loading.load_inputs(files, base)
  factored = match base {
    some(kept) => factor.keep(kept, inputs)
    none => factor.factor(inputs, options.threshold else 2, options.share)
  } catch e {
    first_file = options.keep else files[0]  // The others have to have its types.
    fail match e {
      DifferentTypes(odd) =>
        bad_input(files[odd.index], "its types aren't those of {first_file.text()}")
      EqualObjects(pair) =>
        bad_input(first_file, "the objects at {pair.first} and {pair.second} are equal")
      TooManyObjects(_) => bad_inputs("there are over 4 billion objects")
      UnknownTypes(unknown) =>
        bad_usage("--share: there's no type named {unknown.names.join(" or ")}")
      TooLarge(reason) => bad_input(options.out, "{reason}")
    }
  }

  save_all(options.out, names, factored)

  // These come first, so that they aren't lost if the table is.
  for message in summary.held_back(options.share, factored) {
    io.print_error("editions: {message}")
  }

  print(add => add(summary.report(names, inputs, factored)))
}

// The three files were read and are good, and the edition with its base reads as the original does.
spec fn are_verified(original_file: cli.File, edition_file: cli.File, base_file: cli.File) -> Bool {
  any original: Image, edition: Image, base: Image {
    came_from(original, original_file)
      and came_from(edition, edition_file)
      and came_from(base, base_file)
      and rules.is_whole(original)
      and rules.is_base(base)
      and rules.stands_for(original, edition, base)
  }
}

fn verify(original_file: cli.File, edition_file: cli.File, base_file: cli.File) {
  claim if succeeds { are_verified(original_file, edition_file, base_file) }

  original = loading.load_whole(original_file)
  base = loading.load_base(base_file)
  edition = loading.load_edition(edition_file, base)
  compare.check_same(original, edition, base) catch difference {
    fail bad_input(edition_file, "it doesn't read as {original_file.text()} does: {difference}")
  }
}

fn build(file: cli.File, out: cli.File) {
  // The source is never replaced.
  claim before io.save(path, _, _) {
    any io.is_same_file(first, second) returned false {
      identical(first, file.path()) and identical(second, path)
    }
  }

  contents = loading.read_source(file)
  text = contents.utf8() else fail bad_input(file, "this isn't UTF-8 text")
  built = source.build(text) catch e {
    fail match e {
      source.Mistake(mistake) => bad_input(file, "line {mistake.line}: {mistake.message}")
      TooLarge(reason) => bad_input(file, "{reason}")
    }
  }

  save_image(out, built, file)
}

fn show(file: cli.File, base_file: cli.File?) {
  if base_file is some(named) {
    base = loading.load_base(named)
    edition = loading.load_edition(file, base)
    print(add => listing.write(edition, base, add))
  } else {
    shown = loading.load_alone(file)
    print(add => listing.write(shown, shown, add))
  }
}

fn print(write: fn(fn([u8]) fails io.Error) fails io.Error) {
  io.with_stdout(write) catch e { fail unwritable(e) }
}

// The file was found not to be among any leftovers.
spec fn is_cleared(file: cli.File) -> Bool {
  any leftovers.check_for_factor(checked) returned _ { identical(checked, file) }
}

fn run(command: Command) fails Failure {
  // verify and show write no file, and the others write only in ways that are all or nothing.
  claim never uses files except [
    files.read,
    file_trees.save_tree_with,
    file_trees.TreeWriter.add_file,
    io.save,
    io.save_new,
  ]
  claim before file_trees.save_tree_with(_, _, _) { command is :factor(_, _) }
  claim before io.save(_, _, _) { command is :build(_, _) }
  claim before io.save_new(_, _, _) { command is :build(_, _) }
  claim if succeeds and command is :factor(_, _) { file_trees.save_tree_with returned _ }
  claim if succeeds and command is :build(_, _) { io.save returned _ or io.save_new returned _ }
  claim if succeeds and command is :verify(original, edition, options) {
    are_verified(original, edition, options.base)
  }

  // A file is replaced only after its own header was found not to be a base's or an edition's.
  claim before io.save(path, _, _) {
    any output_image.read_header(file) returned header {
      identical(file.path(), path) and image.shipped_kind(header) is none
    }
  }

  // No save, which may remove leftovers, begins until each input was found not to be among them.
  claim before save_all(_, _, _) {
    command is :factor(files, options)
      and (every file in files { is_cleared(file) })
      and if options.keep is some(base_file) { is_cleared(base_file) }
  }

  // With --keep, no base is ever saved but the very bytes that were read from that file.
  claim before save_all(_, _, saved) {
    if command is :factor(_, options) and options.keep is some(base_file) {
      came_from(saved.base, base_file)
    }
  }

  // It goes to the folder that was named, with a name for every edition.
  claim before save_all(folder, names, _) {
    command is :factor(files, options)
      and identical(folder, options.out)
      and names.size == files.size
  }

  match command {
    :factor(files, options) => factor_files(files, options)
    :verify(original, edition, options) => verify(original, edition, options.base)
    :build(file, options) => build(file, options.out)
    :show(file, options) => show(file, options.base)
  }
}

fn main() -> u8 {
  // Only a command that succeeded exits with 0, apart from the likes of --help.
  claim if result == 0 { run returned _ or cli.read<Command> failed _ }
  claim if run failed _ { result != 0 }

  command = cli.read<Command>("editions", reject_repeats: true) catch e { return cli.report(e) }
  run(command) catch e {
    return io.report(e.trouble.exit_code, "editions: {system.unquoted_line(e.message)}")
  }

  0
}
