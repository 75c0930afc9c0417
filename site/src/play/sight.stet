// What the player can pick out in the thermal view.
import ../heat/heat { Heat }
import ../picture/camera { Camera, Hit, first_hit }
import ../rules/cooling { degree }
import ../rules/sources { Fixture, Quirk, fixture_source, quirk_source }
import ../rules/space { Point, up }
import ../rules/things { Thing, placing }

// Nothing can be logged from further than this, in centimeters.
const range = 620.0

// A source has to make this much difference to a surface to be noticed there.
const noticeable = 1 * degree

// What a click would do.
pub type Subject = thing(Thing) | quirk(Quirk) | floor(Point) | nothing

pub data Sighting { name: Text, temperature: Int, subject: Subject }

// What's at a place on the screen. A quirk isn't named until it's logged.
pub fn sighting_at(
  camera: Camera,
  x: F64,
  y: F64,
  heat: Heat,
  unlogged: [Quirk],
  logged: [Quirk],
) -> Sighting? {
  hit = try first_hit(camera.eye, camera.ray(x, y))
  Sighting {
    name: name_of(hit, logged),
    temperature: heat.temperature_at(hit.part, hit.side, hit.place),
    subject: subject_of(hit, camera.eye, unlogged),
  }
}

fn subject_of(hit: Hit, eye: Point, unlogged: [Quirk]) -> Subject {
  if hit.place.distance_to(eye) <= range {
    if strongest_quirk(hit, unlogged) is some(quirk) { return :quirk(quirk) }
    if hit.part.thing is some(thing) { return :thing(thing) }
  }

  if hit.part.layer == :floor { :floor(hit.place.at_height(0.0)) } else { :nothing }
}

fn name_of(hit: Hit, logged: [Quirk]) -> Text {
  if strongest_quirk(hit, logged) is some(quirk) { return quirk.label }
  fixture = Fixture.all.first_where(it => fixture_source(it).warmth_at(hit.place) >= noticeable)
    else return hit.part.name
  if hit.part.layer == :furniture {
    hit.part.name
  } else {
    "{hit.part.name}, warmed by the {fixture.label}"
  }
}

fn strongest_quirk(hit: Hit, quirks: [Quirk]) -> Quirk? {
  quirk = try quirks.max_by(it => quirk_source(it).warmth_at(hit.place).abs())
  if quirk_source(quirk).warmth_at(hit.place).abs() >= noticeable { quirk } else { none }
}

// A thing that's in plain view, and its place on the screen.
pub data Target { key thing: Thing, x: F64, y: F64 }

pub fn targets_in(camera: Camera) -> List<Target> {
  Thing.all.filter_map(thing => {
    (x, y) = try camera.project(thing.spot())
    is_framed = 0.02 < x < 0.98 and 0.03 < y < 0.97
    if not is_framed or thing.spot().distance_to(camera.eye) > range { return none }
    hit = try first_hit(camera.eye, thing.spot() - camera.eye)
    if hit.part.thing == thing { Target { thing, x, y } } else { none }
  })
}

// Where a thing's photo is taken from.
pub fn close_up(thing: Thing) -> Camera {
  site = placing(thing)
  (back, above) = if thing.is_seat() {
    (85.0, 100.0)
  } else if site.side == :top {
    (35.0, 60.0)
  } else {
    (65.0, 15.0)
  }

  ahead = site.facing.outward()
  eye = site.spot + ahead * back + ahead.to_the_right() * (back / 4.0) + up * above
  Camera.aimed(eye, site.spot + up * 3.0, 1.0)
}
