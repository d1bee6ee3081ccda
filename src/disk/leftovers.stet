// A save removes the leftovers of a killed one, so a file that's given from among them could be
// lost. These checks refuse such a file.
import cli
import io
import ../failure { Failure, unreadable, wrong_file }
import ../naming { Leftover, leftover_named }

// `factor` takes nothing from any leftover, since its own save removes a whole folder of them.
pub fn check_for_factor(file: cli.File) {
  if leftover_holding(file) is not none { fail refusal(file) }
}

// `build` never removes a folder, so a source in a leftover one is safe from it.
pub fn check_for_build(file: cli.File) {
  if leftover_holding(file) is some(:file) { fail refusal(file) }
}

// Whether the file is itself a leftover, or else is in a leftover folder, once links are resolved.
// A file that's only named as such a folder would be is neither.
fn leftover_holding(file: cli.File) -> Leftover? {
  real_path = io.real_path(file.path()) catch e {
    if e.reason is :missing { return none }  // It's a pipe, or else reading it will fail.
    fail unreadable(e)
  }

  (folders, name) = naming.split_path(real_path)
  if leftover_named(name) is some(:file) { return :file }
  if folders.split('/').any(folder => leftover_named(folder) is not none) { :folder } else { none }
}

fn refusal(file: cli.File) -> Failure {
  wrong_file(file, "this is among the leftovers of an unfinished save, so copy it out first")
}
