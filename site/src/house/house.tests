import ../rules/rooms { room_at }
import ../rules/space { point }
import ./shell { floor_material }

test "each thing's spot is in its room, on its surface, and not covered by anything" {
  for thing in Thing.all {
    expect room_at(thing.spot()) == thing.room
    expect touched_part(thing).thing == thing
    just_outside = thing.spot() + placing(thing).side.outward() * 0.5
    expect house.filter(part => part.block.has(just_outside)) == []
  }
}

test "a footprint fades by what it's on" {
  expect floor_material(point(300, 300)) == :china
  expect floor_material(point(300, 450)) == :wood
  expect floor_material(point(300, 800)) == :cushion
}
