// A lamp above the reader's left shoulder, in a room with some light of its own.
import shading { Rgb, rgb }
import ./hit { Hit }
import ./shadow { toward_lamp }

const lamp = rgb(0.63, 0.62, 0.61)
const room = rgb(0.46, 0.44, 0.42)

// The share of the lamp's light that comes through a sheet from behind.
const translucency = 0.22

// `lit` is the share of the lamp that no shadow hides.
pub fn on_table(lit: F64) -> Rgb { mix(toward_lamp.z * lit, 0.7 + 0.3 * lit) }

pub fn on_book(hit: Hit, is_thin: Bool, lit: F64) -> Rgb {
  facing = hit.normal.dot(toward_lamp)
  direct = if facing >= 0.0 { facing } else if is_thin { -facing * translucency } else { 0.0 }

  // Less of the room is in sight from a surface that faces down, or that lies deep in the gutter.
  gutter = if is_thin { 1.0 - 0.5 / (1.0 + (hit.place.x / 5.0).powi(2)) } else { 1.0 }
  mix(direct * lit * gutter, (0.9 + 0.1 * hit.normal.z) * gutter)
}

fn mix(from_lamp: F64, from_room: F64) -> Rgb {
  lamp.map(level => level * F32(from_lamp)) + room.map(level => level * F32(from_room))
}
