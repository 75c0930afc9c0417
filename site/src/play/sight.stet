// What the player can pick out in the thermal view.
import ../heat/heat { Heat }
import ../house/tracks { Footstep }
import ../picture/camera { Camera, Hit, first_hit }
import ../rules/cooling { degree }
import ../rules/sources { Fixture, Quirk, fixture_source, quirk_source }
import ../rules/space { Point, toward, up }
import ../rules/things { Thing, site_of }
import ./deed { Deed }

// Nothing can be logged from further than this, in centimeters.
const range = 620.0

// A source has to make this much difference to a surface to be noticed there.
const noticeable = 1 * degree

// A footprint reaches about this far from its middle, in centimeters.
const half_a_foot = 12.0

// `deed` is what a click there would do.
pub data Sighting { name: Text, temperature: Int, deed: Deed }

// What's at a place on the screen. A quirk isn't named until it's logged.
pub fn sighting_at(
  camera: Camera,
  x: F64,
  y: F64,
  heat: Heat,
  unlogged: [Quirk],
  logged: [Quirk],
  ringed: [(Thing, Footstep)] = [],
) -> Sighting? {
  ray = camera.ray(x, y)
  hit = try first_hit(camera.eye, ray)
  Sighting {
    name: name_of(hit, logged),
    temperature: heat.temperature_at(hit.part, hit.side, hit.place),
    deed: deed_for(hit, camera.eye, ray, unlogged, ringed),
  }
}

fn deed_for(
  hit: Hit,
  eye: Point,
  ray: Point,
  unlogged: [Quirk],
  ringed: [(Thing, Footstep)],
) -> Deed {
  if hit.place.distance_to(eye) <= range {
    if strongest_quirk(hit, unlogged) is some(quirk) {
      return :log(quirk, Camera.aimed(eye, eye + ray, 0.9))
    }

    if hit.part.thing is some(thing) { return :read(thing) }
    underfoot = ringed.first_where(((_, step)) => step.place.distance_to(hit.place) <= half_a_foot)
    if hit.part.layer == :floor and underfoot is some((thing, _)) { return :read_footprint(thing) }
  }

  if hit.part.layer == :floor { :go_to(hit.place.at_height(0.0)) } else { :nothing }
}

fn name_of(hit: Hit, logged: [Quirk]) -> Text {
  if strongest_quirk(hit, logged) is some(quirk) { return quirk.label }
  fixture = Fixture.all.first_where(it => fixture_source(it).warmth_at(hit.place) >= noticeable)
    else return hit.part.name
  if hit.part.layer == :furniture {
    hit.part.name
  } else {
    "{hit.part.name}, warmed by the {fixture.label}"
  }
}

fn strongest_quirk(hit: Hit, quirks: [Quirk]) -> Quirk? {
  quirk = try quirks.max_by(it => quirk_source(it).warmth_at(hit.place).abs())
  if quirk_source(quirk).warmth_at(hit.place).abs() >= noticeable { quirk } else { none }
}

// A thing or its footprint that's in plain view, and its place on the screen.
pub data Target { key thing: Thing, x: F64, y: F64 }

pub fn targets_in(camera: Camera) -> List<Target> {
  Thing.all.filter_map(thing => {
    (x, y, hit) = try look_at(thing.spot(), camera)
    if hit.part.thing == thing { Target { thing, x, y } } else { none }
  })
}

pub fn footprints_in(camera: Camera, ringed: [(Thing, Footstep)]) -> List<Target> {
  ringed.filter_map(((thing, step)) => {
    (x, y, hit) = try look_at(step.place, camera)
    if hit.part.layer == :floor { Target { thing, x, y } } else { none }
  })
}

// Where a place is on the screen, and what shows there, if it's in the picture and within range.
fn look_at(place: Point, camera: Camera) -> (F64, F64, Hit)? {
  (x, y) = try camera.project(place)
  is_framed = 0.02 < x < 0.98 and 0.03 < y < 0.97
  if not is_framed or place.distance_to(camera.eye) > range { return none }
  (x, y, try first_hit(camera.eye, place - camera.eye))
}

// Where a thing's photo is taken from.
pub fn close_up(thing: Thing) -> Camera {
  site = site_of(thing)
  (back, above) = if thing.is_seat() {
    (85.0, 100.0)
  } else if site.side == :top {
    (35.0, 60.0)
  } else {
    (65.0, 15.0)
  }

  ahead = site.facing.outward()
  eye = site.spot + ahead * back + ahead.to_the_right() * (back / 4.0) + up * above
  Camera.aimed(eye, site.spot + up * 3.0, 1.0)
}

// A footprint's photo is taken from just above it, with the toes to the right.
pub fn close_up_of_step(step: Footstep) -> Camera {
  Camera.aimed(step.place + toward(step.bearing).to_the_right() * 8.0 + up * 55.0, step.place, 1.0)
}
