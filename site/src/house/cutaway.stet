// The house as a doll's house: it has no roof, and the walls that would hide a room are cut low.
import ../rules/rooms { house_width }
import ../rules/space { Block, point }
import ./house { house }
import ./parts { Part }

const cut_height = 62.0

// The thermostat keeps a piece of wall to hang on.
const pier = Part {
  name: "Wall",
  block: Block { low: point(398, 373), high: point(442, 386, 162) },
  finish: :inner_wall,
  layer: :wall,
}

pub fn cutaway() -> List<Part> { house.filter_map(cut) + [pier] }

fn cut(part: Part) -> Part? {
  if part.layer == :ceiling { return none }
  block = part.block
  is_behind = block.high.y < 30.0 or block.high.x < 30.0 or block.low.x > F64(house_width) - 30.0
  if part.layer != :wall or is_behind { return part }
  if block.low.z >= cut_height { return none }
  Part { ..part, block: Block { ..block, high: block.high.at_height(cut_height) } }
}
