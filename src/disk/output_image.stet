// Saves what `build` has made, over anything but its source, a base or an edition.
import cli
import io
import ./leftovers
import ../failure { bad_usage, unwritable, wrong_file }
import ../image { Image }
import ../layout

pub fn save_image(out: cli.File, built: Image, source: cli.File) {
  claim if succeeds { io.save returned _ or io.save_new returned _ }

  is_source = io.is_same_file(source.path(), out.path()) catch e { fail unwritable(e) }
  if is_source { fail bad_usage("--out is the source itself") }
  leftovers.check_for_build(source)
  save_unless_shipped(out, built) catch io.Error(e) { fail unwritable(e) }
}

// A base or an edition may have shipped. Only the header counts, so a damaged one stays too.
fn save_unless_shipped(out: cli.File, built: Image) {
  if save_if_free(out, built) { return }
  if image.shipped_kind(read_header(out)) is some(kind) {
    fail wrong_file(out, "this is {kind.description}, so it won't be replaced")
  }

  io.save(out.path(), built.bytes)
}

// A `factor` may put a base at a free name at any moment, so this save replaces nothing.
fn save_if_free(out: cli.File, built: Image) -> Bool {
  if io.stat_no_follow(out.path()) is not none { return false }
  io.save_new(out.path(), built.bytes) catch io.Error { reason: :exists, .. } { return false }
  true
}

// As much of a header as the file has. A pipe or a device isn't read, as that could hang or lose
// data.
fn read_header(file: cli.File) -> List<u8> {
  found = io.stat(file.path()) else return []
  if found.kind is not :file or found.size == 0 { return [] }
  io.open(file.path()).reader(max_bytes: layout.header_size).read_all()
}
