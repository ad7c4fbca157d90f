// The color of each material, before any light falls on it.
import math { tau }
import shading { Rgb, noise, srgb }
import ./binding { Side }
import ./book { Book, ground_color }
import ./curl { Vec3 }
import ./model { Finish, artwork_point }
import ./spine { Vec2 }

const dark_oak = srgb(0x7a5a3e)
const light_oak = srgb(0xa5815a)
const sheets_per_gathering = 4.0

// What the eye finds at one pixel. `normal` is on the eye's side, and `blur` is how many
// millimeters the pixel covers there.
pub data Hit { finish: Finish, side: Side, position: Vec3, normal: Vec3, place: Vec2, blur: F64 }

pub fn color(book: Book, hit: Hit) -> Rgb {
  match hit.finish {
    :cloth => book.cloth
    :edges => {
      sheets_in_pixel = hit.blur / book.stock.thickness
      sheet = stripe(hit.place.x, sheets_in_pixel)
      gathering = stripe(hit.place.x / sheets_per_gathering, sheets_in_pixel / sheets_per_gathering)
      book.paper.map(level => level * F32(0.8 - 0.14 * sheet - 0.12 * gathering))
    }
    :print(leaf) => {
      face = book.binding.face(leaf, hit.side)
      artwork = book.artwork.get(face) else return ground_color(face, book.paper, book.cloth)
      artwork.color_at(artwork_point(hit.place, hit.side, book.stock), hit.blur)
    }
  }
}

// A wave that fades out as it gets too fine for the pixels, where it would shimmer.
fn stripe(cycles: F64, cycles_in_pixel: F64) -> F64 {
  (tau * cycles.floor_mod(1.0)).cos() * (1.5 - 2.5 * cycles_in_pixel).clamp(0.0, 1.0)
}

// `point` is measured from the middle of the book, in lengths of the page's longer side.
pub fn table_color(point: Vec2) -> Rgb {
  (x, y) = (F32(point.x), F32(point.y))
  drift = noise(shading.vec2(x * 1.3, y * 3.0))
  broad = noise(shading.vec2(x * 0.7, y * 11.0 + drift * 2.0))
  fine = noise(shading.vec2(x * 4.0, y * 75.0 + drift * 12.0))
  pool_of_light = 1.0 / (1.0 + 0.9 * (x * x + y * y))
  dark_oak.mix(light_oak, 0.6 * broad + 0.4 * fine).map(level => level * pool_of_light)
}
