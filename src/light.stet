// A lamp above the reader's left shoulder, in a room with some light of its own.
import shading { Rgb, rgb }
import vectors { vec3 }
import ./curl { Vec3 }
import ./surface { Hit }

const toward_lamp: Vec3 = vec3(-0.48, -0.1, 0.87).normalize_or_zero()
const lamp = rgb(0.68, 0.65, 0.6)
const room = rgb(0.37, 0.39, 0.44)

// The share of the lamp's light that comes through a sheet from behind.
const translucency = 0.22

pub fn on_table() -> Rgb { mix(toward_lamp.z, 1.0) }

pub fn on_book(hit: Hit, is_thin: Bool) -> Rgb {
  facing = hit.normal.dot(toward_lamp)
  direct = if facing >= 0.0 { facing } else if is_thin { -facing * translucency } else { 0.0 }

  // Less of the room is in sight from a surface that faces down, or that lies deep in the gutter.
  gutter = if is_thin { 1.0 - 0.5 / (1.0 + (hit.place.x / 5.0).powi(2)) } else { 1.0 }
  mix(direct * gutter, (0.9 + 0.1 * hit.normal.z) * gutter)
}

fn mix(from_lamp: F64, from_room: F64) -> Rgb {
  lamp.map(level => level * F32(from_lamp)) + room.map(level => level * F32(from_room))
}
