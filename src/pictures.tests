// Paints a frame and reads its pixels back, for the tests that look at finished pictures.
import shading { srgb }
import vectors { vec2 }
import ./book { Book }
import ./camera { Camera }
import ./curl { Leaf }
import ./geometry { Vec2 }
import ./motion { Pose }
import ./render { Pixels }
import ./spine { Spine }

// Most tests paint at this size, where a pixel is about 3 mm of a flat page.
pub const width = 120
pub const height = 90

// Each level is from 0 to 255, as it is in the file.
pub data Pixel { red: Int, green: Int, blue: Int }

const light_of_red = List.filled_by(256, level => F64(srgb(u32(level) << 16).r))

// This is from 0 to 1. Unlike a level, it adds up as ink does.
pub fn Pixel.red_light(self) -> F64 { light_of_red[@red] }

pub type Picture { wide: Pixels, high: Pixels, levels: List<u8> }

pub fn Picture.new(ppm: [u8], wide: Pixels, high: Pixels) -> Picture {
  levels = ppm.strip_prefix("P6\n{wide} {high}\n255\n") else panic("the header is wrong")
  expect levels.size == 3 * wide * high
  Picture { wide, high, levels }
}

pub fn paint(book: Book, pose: Pose, wide: Pixels = width, high: Pixels = height) -> Picture {
  Picture(render.ppm(book, pose, wide, high), wide, high)
}

// The camera that `paint` looks through.
pub fn camera_for(book: Book, pose: Pose, wide: Pixels = width, high: Pixels = height) -> Camera {
  Camera(pose, book.stock, vec2(F64(wide), F64(high)))
}

// Where a point of a leaf is in the picture, with each pixel's middle at whole numbers.
pub fn seen_at(book: Book, pose: Pose, leaf: Int, out: F64, up: F64) -> Vec2 {
  spot = Leaf(pose, book.stock, Spine(pose, book.stock), leaf).at(out, up)
  camera_for(book, pose).project(spot.position).xy() - vec2(0.5, 0.5)
}

pub fn Picture.at(self, column: Int, row: Int) -> Pixel {
  require 0 <= column < @wide, 0 <= row < @high

  i = 3 * (row * @wide + column)
  Pixel { red: @levels[i], green: @levels[i + 1], blue: @levels[i + 2] }
}

// The pixel that a point of the picture is in.
pub fn Picture.under(self, point: Vec2) -> Pixel {
  (some(column), some(row)) = (point.x.to_int(), point.y.to_int()) else panic("it isn't a point")
  @at(column, row)
}

// They go row by row, from the top left.
pub fn Picture.pixels(self) -> List<Pixel> {
  List.filled_by(@wide * @high, i => @at(i % @wide, i / @wide))
}

pub fn Picture.red_light(self) -> List<F64> { @pixels().map(pixel => pixel.red_light()) }

test "a picture is read row by row, and each pixel as red, green and blue" {
  levels = List.filled_by(16 * 17, i => [u8(i % 16 * 17), u8(i / 16), u8(7)])
  picture = Picture(concat(["P6\n16 17\n255\n", levels.flat_map(pixel => copy pixel[..])]), 16, 17)
  expect picture.under(vec2(11.9, 16.2)) == Pixel { red: 187, green: 16, blue: 7 }
  light = picture.red_light()
  expect light[16] == 0.0 and light[27].is_near(0.5, 0.01) and light[31].is_near(1.0, 1e-6)
}
