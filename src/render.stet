// Paints one pose as a PPM picture.
import parallel
import shading { Rgb }
import vectors { vec2, vec3 }
import ./art { Artwork }
import ./binding { Face, Side }
import ./book { Book, board }
import ./camera { Camera }
import ./geometry { Vec2 }
import ./hit { Hit }
import ./light
import ./model { Triangle }
import ./motion { Pose }
import ./raster { Band, Facet }
import ./shadow { ShadowMap }
import ./surface

pub type Pixels = Int where 16 <= it <= 8192

// To find which surfaces a pixel sees, it's divided into this many subpixels each way. The middle
// one comes first in the order of shading.
const fineness = 3
const subpixels = fineness * fineness
const subpixel_order: [Int; subpixels] = [4, 1, 3, 5, 7, 0, 2, 6, 8]

// Two facets are shaded as one surface if the cosine between them is above this, which is about 11
// degrees. That takes in neighbors on a curl, but not the two sides of a corner.
const min_alignment = 0.98

// The rows that one core paints at a time.
const band_rows = 8

// Shadows are soft, so a larger map would only cost memory.
const max_shadow_cells = 2048

// `sides` has the side that the camera sees of each triangle.
type Stage {
  book: read Book,
  camera: Camera,
  triangles: List<Triangle>,
  sides: List<Side>,
  artwork: Map<Face, Frozen<Artwork>>,
  shadows: ShadowMap,
}

pub fn ppm(book: Book, pose: Pose, width: Pixels, height: Pixels) -> List<u8> {
  camera = Camera(pose, book.stock, vec2(F64(width), F64(height)))
  triangles = model.build(pose, book.stock)
  facets = triangles.map(triangle => {
    [a, b, c] = triangle.projected(point => camera.project(point).scale(F64(fineness)))

    Facet(a, b, c)
  })

  sides = triangles.map(triangle => triangle.side_seen_from(camera.eye))
  artwork = artwork_in_sight(book, triangles, sides)
  shadows = ShadowMap(triangles, min(max(width, height), max_shadow_cells))
  stage = Stage { book, camera, triangles, sides, artwork, shadows }

  bands = parallel.filled_by(height.ceil_div(band_rows), index => {
    top = index * band_rows
    stage.paint_rows(facets, width, top, min(band_rows, height - top))
  })

  var bytes = copy "P6\n{width} {height}\n255\n".bytes
  for band in bands { bytes.extend(band) }
  bytes
}

// The artwork of a whole book could take gigabytes, so each frame makes just what faces the camera.
fn artwork_in_sight(
  book: Book,
  triangles: [Triangle],
  sides: [Side],
) -> Map<Face, Frozen<Artwork>> {
  var faces = Set<Face>()
  for index, triangle in triangles {
    if triangle.finish is :print(leaf) | :lining(leaf) {
      faces.add(book.binding.face(leaf, sides[index]))
    }
  }

  Map.of_pairs(parallel.map(faces.keys(), face => (face, book.artwork(face))))
}

fn Stage.paint_rows(self, facets: [Facet], width: Size, top: Size, rows: Size) -> List<u8> {
  band = Band(facets, width * fineness, top * fineness, rows * fineness)
  var bytes = List<u8>()
  for row in 0..rows {
    for column in 0..width {
      var owners: [Int?; subpixels] = [none; subpixels]
      for i, subpixel in subpixel_order {
        owners[i] =
          band.owner(column * fineness + subpixel % fineness, row * fineness + subpixel / fineness)
      }

      color = @pixel_color(vec2(F64(column), F64(top + row)), owners).to_srgb()
      for level in [color.r, color.g, color.b] {
        bytes.push(u8((level * 255.0 + 0.5).to_int_clamped(0, 255)))
      }
    }
  }

  bytes
}

// Shades each surface in the pixel once, and weighs it by how many of the subpixels it has.
fn Stage.pixel_color(self, pixel: Vec2, owners: [Int?; subpixels]) -> Rgb {
  var total = shading.black, is_counted = [false; subpixels]
  for first, subpixel in subpixel_order {
    if is_counted[first] { continue }
    var count = 1
    for other in first + 1..owners.size {
      if not is_counted[other] and @is_one_surface(owners[first], owners[other]) {
        is_counted[other] = true
        count += 1
      }
    }

    within = vec2(F64(subpixel % fineness) + 0.5, F64(subpixel / fineness) + 0.5)
    color = @shade(pixel + within.scale(1.0 / F64(fineness)), owners[first])
    total += color.map(level => level * F32(count) / F32(owners.size))
  }

  total
}

fn Stage.is_one_surface(self, first: Int?, second: Int?) -> Bool {
  if first == second { return true }
  (some(a), some(b)) = (first, second) else return false
  @triangles[a].finish == @triangles[b].finish
    and @sides[a] == @sides[b]
    and @triangles[a].corners[0].normal.dot(@triangles[b].corners[0].normal) > min_alignment
}

fn Stage.shade(self, pixel: Vec2, owner: Int?) -> Rgb {
  index = owner else return @shade_table(pixel)
  hit = Hit(@camera, pixel, @triangles[index], @sides[index], @book.stock)
  is_thin = hit.finish is :print(leaf) and not @book.binding.is_cover(leaf)
  lit = @shadows.lit_share(hit.position, hit.normal, pixel)
  surface.color(@book, @artwork, hit).times(light.on_book(hit, is_thin, lit))
}

fn Stage.shade_table(self, pixel: Vec2) -> Rgb {
  ray = @camera.ray(pixel)

  // Only a very tall frame looks over the horizon.
  if ray.z >= 0.0 { return shading.black }
  position = @camera.eye + ray.scale((-board - @camera.eye.z) / ray.z)
  stock = @book.stock
  from_middle = position.xy() - vec2(0.0, stock.height / 2.0)
  color = surface.table_color(from_middle.scale(1.0 / max(stock.width, stock.height)))
  color.times(light.on_table(@shadows.lit_share(position, vec3(0.0, 0.0, 1.0), pixel)))
}
