// Reads the files that a command is given, and opens each as the kind of image that it has to be.
import cli
import cores
import io
import ../factor
import ../failure { bad_input, unreadable }
import ../image { Damage, Image }
import ../layout
import ../rules
import ../writer { TooLarge }

pub fn read_source(file: cli.File) -> List<u8> {
  io.reader(file.path()).read_all() catch e { fail unreadable(e) }
}

// Reads no more than an image can hold, and none of a file that's known to be larger.
fn read_image(file: cli.File) -> List<u8> {
  too_large = bad_input(file, "{TooLarge {}}")
  reader = io.reader(file.path()) catch e { fail unreadable(e) }
  if reader.size() is some(size) and size > layout.max_image_size { fail too_large }
  reader.read_all(layout.max_image_size) catch e {
    fail if e.reason is :too_large { too_large } else { unreadable(e) }
  }
}

// The image is what a read of this file returned.
pub spec fn came_from(image: Image, file: cli.File) -> Bool {
  any read_image(from) returned bytes { identical(from, file) and bytes == image.bytes }
}

// Reads a file, and opens it as one kind of image.
fn load(file: cli.File, open: fn(take List<u8>) -> Image fails Damage) -> Image {
  open(read_image(file)) catch Damage(damage) { fail bad_input(file, "{damage}") }
}

pub fn load_whole(file: cli.File) -> Image {
  claim if succeeds { rules.is_whole(result) }
  claim if succeeds { came_from(result, file) }

  load(file, image.open_whole)
}

pub fn load_base(file: cli.File) -> Image {
  claim if succeeds { rules.is_base(result) }
  claim if succeeds { came_from(result, file) }

  load(file, image.open_base)
}

pub fn load_edition(file: cli.File, base: Image) -> Image {
  claim if succeeds { rules.is_edition_of(result, base) }
  claim if succeeds { came_from(result, file) }

  load(file, (take bytes) => image.open_edition(bytes, base))
}

// A whole image or a base, which are the kinds that can be read alone.
pub fn load_alone(file: cli.File) -> Image {
  load(file, (take bytes) => {
    if image.declared_kind(bytes) == :base {
      image.open_base(bytes)
    } else {
      image.open_whole(bytes)
    }
  })
}

fn load_input(file: cli.File, base: read Image?) -> Image {
  claim if succeeds { factor.is_input_for(result, base) }
  claim if succeeds { came_from(result, file) }

  load(file, (take bytes) => {
    if base is some(kept) and image.declared_kind(bytes) == :edition {
      image.open_edition(bytes, kept)
    } else {
      image.open_whole(bytes)
    }
  })
}

// Each is a whole image, or an edition of the kept base, if there's one.
pub fn load_inputs(files: [cli.File], base: read Image?) -> List<Image> {
  claim if succeeds {
    every input in result { factor.is_input_for(input, base) }
  }

  claim if succeeds {
    result.size == files.size and every n in 0..files.size { came_from(result[n], files[n]) }
  }

  cores.map(files, file => load_input(file, base))
}
