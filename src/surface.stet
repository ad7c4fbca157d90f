// The color of each material, before any light falls on it.
import shading { Rgb, noise, srgb }
import ./art { Artwork }
import ./binding { Face }
import ./book { Book, Stock }
import ./geometry { Vec2 }
import ./hit { Hit }
import ./model { artwork_point }

const dark_oak = srgb(0x7a5a3e)
const light_oak = srgb(0xa5815a)

// `artwork` has every face that's turned toward the eye.
pub fn color(book: Book, artwork: Map<Face, Frozen<Artwork>>, hit: Hit) -> Rgb {
  match hit.finish {
    :cloth => book.cloth
    :edges => {
      shade = 0.84 + streaks(hit.sheets_from_back, hit.finest_detail / book.stock.thickness)
      book.paper.map(level => level * F32(shade))
    }
    :print(leaf) | :lining(leaf) => {
      face = book.binding.face(leaf, hit.side)
      printed =
        artwork[face].color_at(artwork_point(hit.place, hit.side, book.stock), hit.footprint)
      if book.binding.is_cover(leaf) { return printed }
      printed.map(level => level * F32(rim_shade(hit, book.stock)))
    }
  }
}

// A sheet has no thickness of its own, so a darker rim sets it off from the sheet behind.
fn rim_shade(hit: Hit, stock: Stock) -> F64 {
  to_edge = min(stock.width - hit.place.x, min(hit.place.y, stock.height - hit.place.y))
  1.0 - 0.35 * max(1.0 - to_edge / (1.6 * hit.finest_detail), 0.0)
}

// Sheets lie a little unevenly, singly and in bunches. A streak fades out as it gets too fine for
// the pixels, where it would shimmer.
fn streaks(sheet: F64, sheets_in_pixel: F64) -> F64 {
  [0.5, 1.5, 4.0, 12.0].sum(bunch => {
    strength = (2.0 - 1.5 * sheets_in_pixel / bunch).clamp(0.0, 1.0)
    0.2 * strength * (F64(noise(shading.vec2(F32(sheet / bunch), F32(bunch)))) - 0.5)
  })
}

// `point` is measured from the middle of the book, in lengths of the page's longer side.
pub fn table_color(point: Vec2) -> Rgb {
  (x, y) = (F32(point.x), F32(point.y))
  drift = noise(shading.vec2(x * 1.3, y * 3.0))
  broad = noise(shading.vec2(x * 0.7, y * 11.0 + drift * 2.0))
  fine = noise(shading.vec2(x * 4.0, y * 75.0 + drift * 12.0))
  pool_of_light = 1.0 / (1.0 + 0.9 * (x * x + y * y))
  dark_oak.mix(light_oak, 0.6 * broad + 0.4 * fine).map(level => level * pool_of_light)
}
