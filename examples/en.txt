# A pendant's menus in English.
type text
type icon
type action
type state
type item text icon *
type menu text item...
type mode action mode
root main

main = menu main_title jog_item speed_item stop_item
main_title = text "Main menu"
jog_item = item jog_label arrows joint_mode
jog_label = text "Jog"
speed_item = item speed_label dial speed
speed_label = text "Speed"
stop_item = item stop_label octagon stop
stop_label = text "Stop"

# The jog key goes round this ring of modes.
joint_mode = mode jog_joint world_mode
world_mode = mode jog_world tool_mode
tool_mode = mode jog_tool joint_mode
jog_joint = action "motion.jog(frame=joint, step=0.1deg, deadman=required)"
jog_world = action "motion.jog(frame=world, step=0.5mm, deadman=required)"
jog_tool = action "motion.jog(frame=tool, step=0.5mm, deadman=required)"
stop = action "motion.stop(category=2, brakes=hold)"

writable speed = state "\x0a\x00\x00\x00"

arrows = icon "\x01\x80\x03\xc0\x07\xe0\x01\x80\x21\x84\x61\x86\xff\xff\x61\x86\x21\x84\x07\xe0"
dial = icon "\x07\xe0\x18\x18\x20\x14\x40\x22\x80\x41\x81\x81\x81\x81\x80\x01\x40\x02\x3f\xfc"
octagon = icon "\x0f\xf0\x1f\xf8\x3f\xfc\x7f\xfe\x40\x02\x40\x02\x7f\xfe\x3f\xfc\x1f\xf8\x0f\xf0"
