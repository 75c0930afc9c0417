// The plan of the house. A room's edges run along the middle of its walls.
import ./space { Block, Point, point }

pub const house_width = 1200
pub const house_depth = 960
pub const ceiling_height = 250

pub table Room | label: Str     | west: Int | north: Int | east: Int | south: Int {
  kitchen      | "kitchen"      | 0         | 0          | 460       | 380
  bathroom     | "bathroom"     | 460       | 0          | 720       | 380
  bedroom      | "bedroom"      | 720       | 0          | 1200      | 380
  hall         | "hall"         | 0         | 380        | 1200      | 560
  sitting_room | "sitting room" | 0         | 560        | 680       | 960
  study        | "study"        | 680       | 560        | 1200      | 960
}

pub fn Room.block(self) -> Block {
  Block { low: point(@west, @north), high: point(@east, @south, ceiling_height) }
}

pub fn room_at(place: Point) -> Room? { Room.all.first_where(it => it.block().stands_over(place)) }

const blocks: List<Block> = Room.all.map(room => room.block())

// The pictures ask this for every pixel, so the blocks are made ahead of time.
pub fn room_block_at(place: Point) -> read Block? {
  blocks.first_where(it => it.stands_over(place))
}
