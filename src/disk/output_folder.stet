// Saves what `factor` has made, as one folder.
import cli
import file_trees
import system
import ./ownership { would_change_hands }
import ../factor { Factored }
import ../failure { not_saved, unwritable }
import ../image { Image }
import ../naming { base_name }

// The folder appears whole or not at all, so a base is never beside another run's editions.
pub fn save_all(folder: cli.File, names: [Text], factored: Factored) {
  // Nothing that's there already is replaced, so no input is.
  claim before file_trees.save_tree_with(path, options, _) {
    identical(path, folder.path()) and not options.replace_target
  }

  claim if succeeds { file_trees.save_tree_with returned _ }

  // Each image is added under its own name, and none is left out.
  claim if succeeds { add_image.calls.size == names.size + 1 }
  claim before add_image(_, name, added) {
    (name == base_name and added.bytes == factored.base.bytes)
      or any n in 0..min(names.size, factored.editions.size) {
        name == names[n] and added.bytes == factored.editions[n].bytes
      }
  }

  changes_hands = would_change_hands(folder.path()) catch e { fail unwritable(e) }
  if changes_hands {
    reason = "the saved folder wouldn't have this one's owner and group, so name a new folder"
    fail not_saved(folder, reason)
  }

  options = system.TreeOptions {
    max_total_bytes: Size.largest(),
    max_entries: Size.largest(),
    mode: 0o666,
    allow_empty_target: true,
  }

  file_trees.save_tree_with(folder.path(), options, (edit tree) => {
    add_image(edit tree, base_name, factored.base)
    for index, name in names { add_image(edit tree, name, factored.editions[index]) }
  }) catch e {
    fail not_saved(folder, "{e}")
  }
}

fn add_image(edit tree: file_trees.TreeWriter, name: Str, added: Image) {
  tree.add_file(name, fill: add => add(added.bytes))
}
