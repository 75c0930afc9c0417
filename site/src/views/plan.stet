// The plan of the house, which shows where she is and sends her to other rooms.
import ../rules/rooms { Room, house_depth, house_width }
import ../state/presses
import ../state/walk

fn percent(part: F64, whole: Int) -> F64 { (part * 100.0 / F64(whole)).round_to(2) }

pub view Plan() {
  <nav class="plan" aria-label="Rooms">
    for room in Room.all {
      <presses.Button
        deed={:go_to_room(room)}
        class="plain"
        aria-label="Go to the {room.label}"
        aria-current={if walk.walker.room() == room { "location" }}
        style.left="{percent(F64(room.west), house_width)}%"
        style.top="{percent(F64(room.north), house_depth)}%"
        style.width="{percent(F64(room.east - room.west), house_width)}%"
        style.height="{percent(F64(room.south - room.north), house_depth)}%"
      >
        if room == :bathroom { "bath" } else { {room.label} }
      </presses.Button>
    }
    <div
      class="you"
      style.left="{percent(walk.walker.place.x, house_width)}%"
      style.top="{percent(walk.walker.place.y, house_depth)}%"
      style.rotate="{walk.walker.bearing().round_to(2)}rad"
    ></div>
  </nav>
}
