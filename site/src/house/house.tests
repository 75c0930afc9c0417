import ../rules/cooling { Material }
import ../rules/rooms { room_at }
import ../rules/space { point }
import ./parts { Finish }
import ./shell { floor_material }

test "each thing's spot is in its room, on its surface, and not covered by anything" {
  for thing in Thing.all {
    expect room_at(thing.spot()) == thing.room
    expect touched_part(thing).thing == thing
    just_outside = thing.spot() + site_of(thing).side.outward() * 0.5
    expect house.filter(part => part.block.has(just_outside)) == []
  }
}

test "a footprint fades by what it's on" {
  expect floor_material(point(300, 300)) == :china
  expect floor_material(point(300, 450)) == :wood
  expect floor_material(point(300, 800)) == :cushion
}

fn material_of(finish: Finish) -> Material? {
  match finish {
    :tiles => :china
    :boards => :wood
    :rug => :cushion
    else => none
  }
}

test "all over the house, the floor fades as the tiles, boards or rug that are drawn there" {
  floors = house.filter(it => it.layer == :floor)
  for x in 2..1200 by 5 {
    for y in 2..960 by 5 {
      top = floors.filter(it => it.block.stands_over(point(x, y))).max_by(it => it.block.high.z)
        else panic("it's indoors")
      expect floor_material(point(x, y)) == material_of(top.finish)
    }
  }
}
