// The thermal picture. Since time holds still, a surface's temperatures are worked out only once, a
// square tile at a time, when that tile first comes into view.
import ../heat/heat { Heat }
import ../house/house { house }
import ../rules/cooling { degree }
import ../rules/space { Block }
import ./camera { Camera }
import ./faces { Face, faces_of }
import ./frame { Frame, Pixels, nothing }
import ./ironbow { Shade, shade_count, shade_table, shades_per_degree }

// A tile is this many cells each way, with a sample at every corner of every cell.
const tile_cells = 16
const tile_samples = tile_cells + 1
const unmeasured = -1

// How a face is cut into tiles, and where its own begin among all of them.
data Tiling { cells_per_cm: F64, tiles_across: u16, first_tile: u32 }

pub type Imager {
  heat: Heat,
  faces: List<Face>,
  tilings: List<Tiling>,
  // For each tile, where its samples begin in `shades`.
  starts: List<i32>,
  shades: List<F32> = [],
  colors: List<u8> = shade_table(),
}

pub fn Imager.new(take heat: Heat) -> Imager {
  claim never uses Clock

  faces = faces_of(house)
  var tilings = List<Tiling>(), tile_count = 0
  for face in faces {
    cells_per_cm = 1.0 / cell_size(face)
    tiles_across = tiles_for(face.width * cells_per_cm)
    tilings.push(Tiling {
      cells_per_cm,
      tiles_across: u16(tiles_across),
      first_tile: u32(tile_count),
    })

    tile_count += tiles_across * tiles_for(face.height * cells_per_cm)
  }

  Imager { heat, faces, tilings, starts: List.filled(tile_count, i32(unmeasured)) }
}

// Fingers need finer cells than feet do, and a wall has only broad glows.
fn cell_size(face: Face) -> F64 {
  if face.part.thing is not none { return 0.8 }
  match face.part.layer {
    :floor | :furniture => 1.6
    :wall => 3.0
    :ceiling => 8.0
  }
}

// One more than is needed for a whole number, so that the far edge itself is in a tile.
fn tiles_for(cells: F64) -> Int { cells.to_int_clamped(0, 10_000) / tile_cells + 1 }

pub fn Imager.look(self, edit frame: Frame, camera: Camera) {
  claim never uses Clock

  frame.draw(@faces, camera)
}

// Fills in red, green, blue and alpha for each pixel of a frame that it has just looked through.
pub fn Imager.paint(edit self, edit pixels: [u8], frame: Frame, camera: Camera) {
  claim never uses Clock

  for row in 0..frame.height {
    var column: Pixels = 0
    while column < frame.width {
      end = frame.end_of_run(column, row)
      @paint_run(edit pixels, frame, camera, row, column, end)
      column = end
    }
  }
}

// Paints pixels of one row that all show the same face.
fn Imager.paint_run(
  edit self,
  edit pixels: [u8],
  frame: Frame,
  camera: Camera,
  row: Pixels,
  from: Pixels,
  to: Pixels,
) {
  index = Int(frame.shown[row * frame.width + from])
  if index == nothing { return }
  ray = frame.ray(camera, 0, row)
  step = frame.ray(camera, 1, row) - ray
  scale = @tilings[index].cells_per_cm
  (across, along) = (@faces[index].across * scale, @faces[index].along * scale)
  eye = camera.eye - @faces[index].origin
  (eye_u, ray_u, step_u) = (eye.dot(across), ray.dot(across), step.dot(across))
  (eye_v, ray_v, step_v) = (eye.dot(along), ray.dot(along), step.dot(along))
  (last_u, last_v) = (@faces[index].width * scale, @faces[index].height * scale)

  for column in from..to {
    pixel = row * frame.width + column
    depth = 1.0 / frame.nearness[pixel]
    u = (eye_u + (ray_u + step_u * F64(column)) * depth).clamp(0.0, last_u)
    v = (eye_v + (ray_v + step_v * F64(column)) * depth).clamp(0.0, last_v)
    color = @shade_at(index, u, v) * 3
    pixels[pixel * 4] = @colors[color]
    pixels[pixel * 4 + 1] = @colors[color + 1]
    pixels[pixel * 4 + 2] = @colors[color + 2]
    pixels[pixel * 4 + 3] = 255
  }
}

// Blends the four samples round a place on a face, which is given in cells.
fn Imager.shade_at(edit self, face: Int, u: F64, v: F64) -> Shade {
  column = u.to_int_clamped(0, 10_000)
  row = v.to_int_clamped(0, 10_000)
  tiling = @tilings[face]
  tile = Int(tiling.first_tile) + row / tile_cells * Int(tiling.tiles_across) + column / tile_cells
  if @starts[tile] == unmeasured {
    @starts[tile] = i32(@shades.size)
    @measure_tile(face, column - column % tile_cells, row - row % tile_cells)
  }

  at = Int(@starts[tile]) + row % tile_cells * tile_samples + column % tile_cells
  near = blend(F64(@shades[at]), F64(@shades[at + 1]), u - F64(column))
  far = blend(F64(@shades[at + tile_samples]), F64(@shades[at + tile_samples + 1]), u - F64(column))
  blend(near, far, v - F64(row)).to_int_clamped(0, shade_count - 1)
}

fn blend(from: F64, to: F64, fraction: F64) -> F64 { from + (to - from) * fraction }

fn Imager.measure_tile(edit self, index: Int, first_column: Int, first_row: Int) {
  face = @faces[index]
  size = cell_size(face)
  (left, top, length) = (F64(first_column) * size, F64(first_row) * size, F64(tile_cells) * size)
  heat = @heat.within(Block.between(face.at(left, top), face.at(left + length, top + length)))
  for row in 0..tile_samples {
    for column in 0..tile_samples {
      place =
        face.at(min(left + F64(column) * size, face.width), min(top + F64(row) * size, face.height))
      temperature = heat.temperature_at(face.part, face.side, place)
      @shades.push(F32(F64(temperature * shades_per_degree) / F64(degree)))
    }
  }
}
