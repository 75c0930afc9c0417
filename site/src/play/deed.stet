// What the player can do in the house with one press or one key.
import ../picture/camera { Camera }
import ../rules/rooms { Room }
import ../rules/sources { Quirk }
import ../rules/space { Point }
import ../rules/things { Thing }

pub type Deed =
  | read(Thing)
  | read_footprint(Thing)
  | log(Quirk, photo: Camera)
  | go_to(Point)
  | go_to_room(Room)
  | go_to_footprint(Thing)
  | look(turn: F64, tilt: F64)
  | nothing
