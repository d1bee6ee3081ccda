// Images for the tests of several modules.
import ./image { Image }
import ./source

// Builds an image from objects that are separated by `; `. Their type is `n`, and the root is `a`.
pub fn sample(objects: Str) -> Image {
  source.build("type n n...\nroot a\n" + objects.replace("; ", "\n")) catch e { panic("{e}") }
}
