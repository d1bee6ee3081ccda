// Tells whether saving into an empty folder would give it another owner or group.
import file_details
import io
import unix { FileInfo, Process }

const set_group_id = 0o2000  // A bit of a folder's mode.

// An empty folder is swapped for a new one. Anything else that's there is refused by the save.
pub fn would_change_hands(folder: Path) -> Bool {
  found = file_details.metadata(folder, follow: false) else return false
  if found.kind is not :folder { return false }
  if found.user == Process.user() and found.group == new_group_beside(folder) { return false }

  // Another user's folder may be closed to this one.
  names = io.list_names(folder) catch io.Error { reason: :denied, .. } { return true }
  names.is_empty()
}

// The group that the system gives to a new folder in the same parent.
fn new_group_beside(folder: Path) -> Int {
  // Unlike a path to the parent, this is within the program's limits.
  parent = match FileInfo.open_parent(folder, :read) {
    :ok(handle) => file_details.metadata_of(handle)
    :failed(reason) => fail io.error(folder, reason)
  }

  passes_group_on = parent.mode & set_group_id != 0 or Process.system() is :macos
  if passes_group_on { parent.group } else { Process.group() }
}
