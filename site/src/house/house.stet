// The whole house, which is put together when the page is built.
import ../rules/things { Thing, site_of }
import ./furnishings { furnishings }
import ./parts { Part, place }
import ./pieces { shapes_of }
import ./shell { shell }

pub const house: List<Part> = shell() + furnishings() + Thing.all.flat_map(parts_of)

fn parts_of(thing: Thing) -> List<Part> {
  place(thing.label, thing.spot(), site_of(thing).facing, shapes_of(thing))
    .map(part => Part { ..part, thing })
}

// The part whose surface gets touched.
pub fn touched_part(thing: Thing) -> Part {
  house.first_where(part => part.thing == thing and part.block.has(thing.spot()))
    else panic("each thing is built round its spot")
}
