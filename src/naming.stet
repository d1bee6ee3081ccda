// What files are named: the images in a saved folder, and the leftovers of a killed save.
import cli
import file_trees
import ./failure { bad_usage }

pub const base_name = "base.img"

// A save works under a temporary name, which is left over if it's killed. `factor` leaves a folder,
// such as .partial-tree-of-out, and `build` a file, such as .en.img.HASH.saving~.
pub type Leftover = folder | file

// Which kind of leftover has names like this one.
pub fn leftover_named(name: Str) -> Leftover? {
  if not file_trees.is_unfinished(name) { return none }
  if name.starts_with(".partial-tree-") { :folder } else { :file }
}

// The path's folders, and the name that follows them.
pub fn split_path(path: Str) -> (Str, Str) {
  (folders, some(name)) = path.cut_last('/') else return ("", path)
  (folders, name)
}

// Each edition keeps its input's file name, so those have to be distinct, and fit to save.
pub fn edition_names(files: [cli.File]) -> List<Text> {
  claim if succeeds { result.size == files.size }

  var names = Set<Text>()
  for file in files {
    (_, name) = split_path(file.text())
    if name.has_controls() or leftover_named(name) is not none {
      fail bad_usage("an edition can't be named {name}")
    }

    if name == base_name or not names.add(name) {
      fail bad_usage("two outputs would both be named {name}")
    }
  }

  names.keys()
}
