// The two figures that tell when a new base would pay, in place of a kept one.
import ./classes { Classes }
import ./image { Image }
import ./layout { Link, null }

// A header, and a type table that has just its count.
const empty_edition_size = layout.header_size + 4

pub data Payoff {
  unused_bytes: Int,         // The base's objects that no edition's root leads to.
  total_with_new_base: Int,  // All the files, had the inputs been factored afresh.
}

// `editions` has what the inputs have become.
pub fn measure(base: Image, inputs: [Image], classes: Classes, editions: [Image]) -> Payoff {
  var is_used = List.filled(base.cell_count(), false)
  for edition in editions { mark_used(edition, base, edit is_used) }

  // At the default threshold, an object is in the base or else has just one user. So a new set
  // would hold one object of each class that's in use, and there's no need to make it.
  var is_counted = List.filled(classes.count, false), unused_bytes = 0
  var total = base.bytes.load_le32(layout.objects_at) + editions.size * empty_edition_size
  for at in base.starts {
    if not is_used[layout.cell_of(at)] {
      unused_bytes += base.object(at).size()
    } else if not replace(edit is_counted[classes.of_base(at)], true) {
      total += base.object(at).size()
    }
  }

  for index, input in inputs {
    for at in input.starts {
      class = classes.of(index, at) else continue
      if not replace(edit is_counted[class], true) { total += input.object(at).size() }
    }
  }

  Payoff { unused_bytes, total_with_new_base: total }
}

// Marks the cell of each object in the base that the edition's root leads to. What's marked already
// isn't followed again, so the base is walked just once for all the editions.
fn mark_used(edition: Image, base: Image, edit is_used: List<Bool>) {
  var is_seen = List.filled(edition.cell_count(), false), pending: List<Link> = [edition.root()]
  while pending.pop() is some(link) {
    if link == null { continue }
    edit marks = if layout.is_in_base(link) { is_used } else { is_seen }
    if replace(edit marks[layout.cell_of(link)], true) { continue }
    object = edition.follow(link, base) else panic("an open image's links lead to objects")
    for position in 0..object.link_count() { pending.push(object.link(position)) }
  }
}
