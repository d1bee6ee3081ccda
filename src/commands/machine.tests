// What the tests of the commands share: the simulated machines that they start on, and ways to set
// up and look at a disk.
import file_details
import system
import server/scenarios { CommandResult, main_host, read_file_bytes, run_command, write_file }
import ../main { with_machine }

const english: [u8] = embed "../../examples/en.txt"
const german: [u8] = embed "../../examples/de.txt"
const japanese: [u8] = embed "../../examples/ja.txt"

// The machine has the README's examples, and an image built from each.
pub fn with_examples(scene: fn()) {
  with_machine(() => {
    build_image("en", english)
    build_image("de", german)
    build_image("ja", japanese)
    scene()
  })
}

// A small pendant, with these labels and this ring of modes.
fn pendant(jog: Str, speed: Str, stop: Str, ring: Str) -> Text {
  """
    type text
    type icon
    type state
    type mode icon mode
    type item text *
    type menu item...
    root main
    main = menu jog speed stop
    jog = item jog_label joint
    speed = item speed_label limit
    stop = item stop_label octagon
    writable limit = state "0250"
    octagon = icon "OOOOOOOOOOOO"
    joint_icon = icon "JJJJJJJJ"
    world_icon = icon "WWWWWWWW"
    joint = mode joint_icon world
    {ring}
    jog_label = text "{jog}"
    speed_label = text "{speed}"
    stop_label = text "{stop}"
    """
}

// English and German pendants are built, and nothing has shipped.
pub fn with_pendants(scene: fn()) {
  ring = "world = mode world_icon joint"
  with_machine(() => {
    build_image("en", pendant("Jog", "Speed", "STOP", ring))
    build_image("de", pendant("Tippen", "Tempo", "STOP", ring))
    scene()
  })
}

// Those two have shipped, in v1. Dutch is new, and has its ring written out twice.
pub fn with_shipped(scene: fn()) {
  ring = """
    world = mode world_icon joint2
    joint2 = mode joint_icon world2
    world2 = mode world_icon joint
    """

  stdout = """
    image     objects before  after  bytes before  after
    base.img               -      7             -    264
    en.img                13      6           356    124
    de.img                13      6           360    128
    total                 26     19           716    516

    """

  with_pendants(() => {
    build_image("nl", pendant("Joggen", "Tempo", "Noodstop", ring))
    expect run_command("factor en.img de.img -o v1") == CommandResult { stdout }
    scene()
  })
}

// A menu with this label, a cycle, a writable object, and an object that nothing leads to.
pub fn small_menu(label: Str) -> Text {
  """
    type text
    type item text *
    type menu item...
    root main
    main = menu jog next
    jog = item label limit
    next = item arrow next
    label = text "{label}"
    arrow = text "\\x1b>"
    writable limit = text "\\xfa\\x00"
    spare = text "Old"

    """
}

// Writes NAME.txt, and builds NAME.img from it.
pub fn build_image(name: Str, text: [u8]) {
  write_file("{name}.txt", text)
  expect run_command("build {name}.txt -o {name}.img") == CommandResult {}
}

// Builds other.img, whose types aren't those of any other image.
pub fn build_other() { build_image("other", "type text\nroot -\n") }

pub fn refusal(exit_code: Int, message: Str) -> CommandResult {
  CommandResult { exit_code, stderr: "editions: {message}\n" }
}

pub fn bytes_of(file: Str) -> List<u8> { read_file_bytes(file) else panic("{file} is missing") }

pub fn all_files() -> Map<Text, List<u8>> { main_host().edit_disk((edit disk) => copy disk.files) }

pub fn is_folder(name: Str) -> Bool { main_host().edit_disk((edit disk) => disk.is_folder(name)) }

pub fn make_folder(name: Str) {
  main_host().edit_disk((edit disk) => disk.folders[name] = true)
}

pub fn make_link(at: Str, target: Str) {
  main_host()
    .run_function(() => file_details.make_symlink(system.any_path(target), system.any_path(at)))
}

pub type Naming = direct | absolute | roundabout | by_link | by_two_links | by_linked_folder

// Makes any links that it takes, and returns the name to give for the file at this path.
pub fn name_for(path: Str, naming: Naming) -> Text {
  (folder, some(name)) = "./{path}".cut_last('/') else panic("it has a slash")
  match naming {
    :direct => path
    :absolute => "/here/{path}"
    :roundabout => ".partial-tree-of-out/../v1/..//./{path}"
    :by_link => {
      make_link("link", path)
      "link"
    }
    :by_two_links => {
      make_link("v1/first", "../second")
      make_link("second", "/here/{path}")
      "v1/first"
    }
    :by_linked_folder => {
      make_link("linked", folder)
      "linked/{name}"
    }
  }
}
