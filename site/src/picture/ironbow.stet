// The thermal camera's colors. A warmer surface is always a brighter one.

pub data Color { red: F64, green: F64, blue: F64 }
pub Color is vector

pub fn rgb(hex: Int) -> Color {
  Color { red: F64(hex >> 16), green: F64((hex >> 8) & 255), blue: F64(hex & 255) }
}

// Most of the range goes to the few degrees round the air's temperature, where the faint traces
// are.
pub const stops: List<(F64, Int)> = [
  (9.0, 0x000104),
  (12.5, 0x010b33),
  (14.5, 0x09145c),
  (16.0, 0x261476),
  (17.2, 0x621e94),
  (18.4, 0xad2a8c),
  (20.0, 0xe04553),
  (22.0, 0xf7791a),
  (25.0, 0xfeb914),
  (29.0, 0xffea70),
  (35.0, 0xffffff),
]

pub fn color_of(degrees: F64) -> Color {
  above = stops.find_where(stop => stop.0 > degrees) else return rgb(stops[stops.size - 1].1)
  if above == 0 { return rgb(stops[0].1) }
  (low, high) = (stops[above - 1], stops[above])
  rgb(low.1) + (rgb(high.1) - rgb(low.1)) * ((degrees - low.0) / (high.0 - low.0))
}

pub const shades_per_degree = 32
pub const shade_count = 40 * shades_per_degree
pub type Shade = Int where 0 <= it < shade_count

// Red, green and blue for each shade, starting from 0 °C.
pub fn shade_table() -> List<u8> {
  var bytes = List<u8>()
  for shade in 0..shade_count {
    color = color_of(F64(shade) / F64(shades_per_degree))
    bytes.extend([byte_of(color.red), byte_of(color.green), byte_of(color.blue)])
  }

  bytes
}

pub fn byte_of(level: F64) -> u8 { u8(level.to_int_clamped(0, 255)) }
