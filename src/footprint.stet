// What one pixel sees of a page, as points that are scattered over it. Each point has just one
// color, so ink counts for the area that it covers, however its shapes meet or overlap.
import random
import vectors { vec2 }
import ./bounds { Bounds }
import ./geometry { Vec2 }

const side = 16
const sample_count = side * side

pub type Samples { pub readonly xs: [F64; sample_count], pub readonly ys: [F64; sample_count] }

// A pixel sees this far each way from its middle, in pixels. Its sight fades across the border with
// each neighbor as the neighbor's grows, so no ink is lost, and close ruling has much less moire.
const reach = 0.75

const pattern_count = 16

pub type Pattern = Int where 0 <= it < pattern_count

// A rule that slipped between one pattern's samples would be missed all along its length.
const patterns = List.filled_by(pattern_count, pattern => scatter(pattern))

// Steps of this size, across and down, give nearby pixels patterns that are far apart.
const pattern_steps: Vec2 = vec2(0.618034, 0.414214)

// The pattern for a point of the picture.
pub fn pattern_at(pixel: Vec2) -> Pattern {
  share = pixel.dot(pattern_steps).floor_mod(1.0)
  (share * F64(pattern_count)).to_int_clamped(0, pattern_count - 1)
}

// The pixel is divided into `side` cells each way, with a sample in each. No two samples are level
// or above each other, so a rule that's level or upright is measured most finely. They're otherwise
// shuffled, since rows of them would miss a rule at some other angle.
fn scatter(pattern: Int) -> Samples {
  var rng = random.new(pattern)
  var orders = List.filled(2 * side, List.filled_by(side, i => i))
  for edit order in orders { rng.shuffle(edit order) }

  shift = (F64(pattern) + 0.5) / F64(pattern_count)
  var xs = [0.0; sample_count], ys = [0.0; sample_count]
  for i in 0..sample_count {
    (column, row) = (i % side, i / side)
    xs[i] = place_of((F64(column * side + orders[column][row]) + shift) / F64(sample_count))
    ys[i] = place_of((F64(row * side + orders[side + row][column]) + shift) / F64(sample_count))
  }

  Samples { xs, ys }
}

// The distance from a pixel's middle that has this share of the samples before it.
fn place_of(share: F64) -> F64 {
  if share < 0.25 { return share.sqrt() - reach }
  if share > 0.75 { reach - (1.0 - share).sqrt() } else { share - 0.5 }
}

// `across` and `down` are the steps on the page to the next pixel in the row and in the column.
pub data Footprint { across: Vec2, down: Vec2, pattern: Pattern = 0 }

// The part of a page that a pixel sees. All of its samples are within `bounds`.
pub type Window { pub readonly bounds: Bounds, middle: Vec2, footprint: Footprint, page: Vec2 }

pub fn Window.new(point: Vec2, footprint: Footprint, page: Vec2) -> Window {
  origin = vec2(0.0, 0.0)
  middle = point.max(origin).min(page)
  half = (footprint.across.abs() + footprint.down.abs()).scale(reach)
  bounds = Bounds { low: (middle - half).max(origin), high: (middle + half).min(page) }
  Window { bounds, middle, footprint, page }
}

pub simd fn Window.samples(self) -> Samples {
  var xs = [0.0; sample_count], ys = [0.0; sample_count]
  (across, down) = (@footprint.across, @footprint.down)
  pattern = patterns[@footprint.pattern]
  for i in 0..sample_count {
    xs[i] = @middle.x + across.x * pattern.xs[i] + down.x * pattern.ys[i]
    ys[i] = @middle.y + across.y * pattern.xs[i] + down.y * pattern.ys[i]
  }

  if @bounds.low.x == 0.0 or @bounds.high.x == @page.x { fold(edit xs, @page.x) }
  if @bounds.low.y == 0.0 or @bounds.high.y == @page.y { fold(edit ys, @page.y) }
  Samples { xs, ys }
}

// Reflects what's beyond a page's edges back onto it, or ink that runs up to one would have a rim.
inline fn fold(edit places: [F64; sample_count], length: F64) {
  for edit place in places {
    place = (place - 2.0 * length * (place / (2.0 * length) + 0.5).floor()).abs()
  }
}

const words = sample_count / 64

// Some of a pixel's samples, with a bit for each.
pub type Mask { bits: [u64; words] }

pub inline fn Samples.select(self, is_chosen: fn(F64, F64) -> Bool) -> Mask {
  var bits = [u64(0); words]
  for word in 0..words {
    var chosen: u64 = 0
    for bit in 0..64 {
      chosen |= if is_chosen(@xs[64 * word + bit], @ys[64 * word + bit]) {
        u64(1) << bit
      } else {
        0
      }
    }

    bits[word] = chosen
  }

  Mask { bits }
}

pub fn Mask.filled(has_all: Bool) -> Mask {
  Mask { bits: [if has_all { u64.max_value() } else { 0 }; words] }
}

// Adds those of the other's samples that it lacks, and drops those that it has.
pub fn Mask.toggle(edit self, other: Mask) {
  for word in 0..words { @bits[word] ^= other.bits[word] }
}

pub fn Mask.remove(edit self, other: Mask) {
  for word in 0..words { @bits[word] &= ~other.bits[word] }
}

// The share of the pixel that it stands for.
pub fn Mask.share(self) -> F32 {
  F32(@bits.sum(word => Int(word.count_ones()))) / F32(sample_count)
}
