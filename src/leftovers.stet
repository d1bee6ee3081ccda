// Tells whether a file is among what a killed save leaves, which a later save removes. Each path
// here is a real one, with its links resolved.
import file_trees

// Whether it's in a folder that `factor` leaves, or is a file that `build` does.
pub fn is_leftover(path: Str) -> Bool {
  (folder, _) = path.cut_last('/')
  folder.split('/').any(name => file_trees.is_unfinished(name)) or is_unfinished_file(path)
}

// A tree's leftovers are always a folder, so a file that's only named like them doesn't count.
pub fn is_unfinished_file(path: Str) -> Bool {
  name = path.split('/').last() else panic("a split has at least one part")
  file_trees.is_unfinished(name) and not name.starts_with(".partial-tree-")
}
