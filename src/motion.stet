// Where each leaf is, at each moment of a move from one opening to another.
import ./binding { Binding, max_pages }

// Further than this, a reader riffles.
const max_single_turns = 3

// A riffle releases its sheets over about this long, unless that would blur or dawdle.
const riffle_ms = 2000
const min_riffle_gap_ms = 30
const max_riffle_gap_ms = 170

// Evenly spaced sheets that are closer than this would seem to stand still or run backward at
// common frame rates, as a wheel's spokes do on film.
const min_even_gap_ms = 100

// A time since a move began. The range is far wider than any move, and only rules out overflow.
pub type ClockMs = Int where -(1 << 40) <= it <= 1 << 40

pub table Gait | flight_ms: Int {
  cover        | 1500
  single       | 1100
  riffle       | 650
}

// `turned` runs from 0 on the right to the gait's `flight_ms` on the left, whichever way the leaf
// is going.
pub data Flight { leaf: Int, turned: Int }

// The book at one moment. The first `left` leaves lie on the left, and the last `right` leaves on
// the right. The gait and the direction say how the paper in the air bends.
pub type Pose {
  pub readonly binding: Binding,
  pub readonly left: Size,
  pub readonly air: List<Flight> = [],
  pub readonly right: Size,
  pub readonly gait: Gait = :single,
  pub readonly is_forward: Bool = true,
}
  // No leaf is lost or doubled.
  claim @left + @air.size + @right == @binding.leaves()

  // The leaves in the air are those between the stacks, and none has overtaken another.
  claim every i in 0..@air.size {
    @air[i].leaf == @left + i and 0 < @air[i].turned < @gait.flight_ms
  }
  claim every i in 1..@air.size { @air[i - 1].turned > @air[i].turned }

  // A cover moves alone.
  claim every i in 0..@air.size {
    if @binding.is_cover(@air[i].leaf) { @air.size == 1 }
  }

  // Only a riffle has two leaves in the air at once.
  claim @gait is :riffle or @air.size <= 1

// What `Flight.turned` is for a leaf in the air, extended to those on the stacks.
pub spec fn Pose.position(self, leaf: Int) -> Int {
  if leaf < @left { return @gait.flight_ms }
  if leaf < @left + @air.size { @air[leaf - @left].turned } else { 0 }
}

// Whether no leaf is on one stack in this pose, and on the other stack in the next.
pub spec fn Pose.runs_into(self, next: Pose) -> Bool {
  next.left <= @left + @air.size and @left <= next.left + next.air.size
}

pub fn Pose.flat(binding: Binding, opening: Int) -> Pose {
  require 0 <= opening <= binding.leaves()

  Pose { binding, left: opening, right: binding.leaves() - opening }
}

// A run of leaves that turn the same way, each starting about `gap_ms` after the one before.
pub type Move {
  pub readonly binding: Binding,
  pub readonly from: Size,
  pub readonly to: Size,
  pub readonly gait: Gait,
  gap_ms: Int,
}
  claim @from != @to and max(@from, @to) <= @binding.leaves()
  claim 0 < @gap_ms <= @gait.flight_ms
  claim if min(@from, @to) == 0 or max(@from, @to) == @binding.leaves() { @count() == 1 }

  // The gait goes by what turns and how far. These numbers are the ones that the user is told.
  claim (@gait is :cover) == (min(@from, @to) == 0 or max(@from, @to) == @binding.leaves())
  claim (@gait is :riffle) == (@count() > 3)
  claim if @gait is :riffle { 30 <= @gap_ms <= 170 } else { @gap_ms == @gait.flight_ms }

pub spec fn Move.heads_for(self, goal: Int) -> Bool { @from < @to <= goal or goal <= @to < @from }

// Whether it stops only at the goal or beside a cover, so that it splits no riffle into turns.
pub spec fn Move.goes_all_the_way(self, goal: Int) -> Bool {
  @to == goal or @to == 1 or @to == @binding.leaves() - 1
}

// Returns the first move on the way to an opening. It stops short if there's a cover to turn.
pub fn Move.toward(binding: Binding, from: Int, goal: Int) -> Move {
  require 0 <= from <= binding.leaves(), 0 <= goal <= binding.leaves(), from != goal
  claim result.binding == binding and result.from == from
  claim result.heads_for(goal) and result.goes_all_the_way(goal)

  (next, first_leaf) = if from < goal { (from + 1, from) } else { (from - 1, from - 1) }
  if binding.is_cover(first_leaf) {
    return Move { binding, from, to: next, gait: :cover, gap_ms: Gait.cover.flight_ms }
  }

  to = goal.clamp(1, binding.leaves() - 1)
  distance = (to - from).abs()
  if distance <= max_single_turns {
    return Move { binding, from, to, gait: :single, gap_ms: Gait.single.flight_ms }
  }

  gap_ms = (riffle_ms / distance).clamp(min_riffle_gap_ms, max_riffle_gap_ms)
  Move { binding, from, to, gait: :riffle, gap_ms }
}

pub fn Move.count(self) -> Int {
  claim result == max(@from, @to) - min(@from, @to)

  (@to - @from).abs()
}

pub fn Move.duration_ms(self) -> Int {
  claim (@count() - 1) * @gap_ms <= result - @gait.flight_ms < @count() * @gap_ms

  @release_ms(@count() - 1) + @gait.flight_ms
}

// When a leaf lifts, counting from 0 for the first to go.
fn Move.release_ms(self, nth: Size) -> Int {
  require nth <= max_pages
  claim nth * @gap_ms <= result < (nth + 1) * @gap_ms
  claim if nth == 0 { result == 0 }

  if @gap_ms >= min_even_gap_ms { return nth * @gap_ms }
  nth * @gap_ms + late_steps(nth) * @gap_ms / steps_in_gap
}

const steps_in_gap = 23

// How late a quick riffle's sheet is, in steps of its gap. With this prime, cubing shuffles the
// steps: any 23 sheets in a row take each once, with no steady beat. The 7 only stirs them further.
fn late_steps(nth: Size) -> Int {
  require nth <= max_pages
  claim 0 <= result < steps_in_gap
  claim if nth == 0 { result == 0 }

  nth * nth * nth * 7 % steps_in_gap
}

// How far to the left a leaf would be if the stacks didn't stop it.
fn Move.turned(self, leaf: Int, at_ms: ClockMs) -> Int {
  if @from < @to {
    at_ms - @release_ms(leaf - @from)
  } else {
    @gait.flight_ms - at_ms + @release_ms(@from - 1 - leaf)
  }
}

pub fn Move.pose(self, at_ms: ClockMs) -> Pose {
  claim never panics
  claim terminates
  claim result.binding == @binding

  // Only the move's own leaves ever leave their stacks.
  claim min(@from, @to) <= result.left and result.left + result.air.size <= max(@from, @to)

  // It begins and ends with everything lying flat.
  claim if at_ms <= 0 { result.left == @from and result.air.is_empty() }
  claim if at_ms >= @duration_ms() { result.left == @to and result.air.is_empty() }

  // Each of them is as far along as the time since its release.
  claim result.gait == @gait and result.is_forward == (@from < @to)
  claim every leaf in min(@from, @to)..max(@from, @to) {
    result.position(leaf) == @turned(leaf, at_ms).clamp(0, @gait.flight_ms)
  }

  end = max(@from, @to)
  var left = min(@from, @to)
  while left < end and @turned(left, at_ms) >= @gait.flight_ms {
    invariant every landed in min(@from, @to)..left { @turned(landed, at_ms) >= @gait.flight_ms }
    invariant if at_ms <= 0 and @from < @to { left == @from }

    left += 1
  }

  var air = List<Flight>(), leaf = left
  while leaf < end and @turned(leaf, at_ms) > 0 {
    invariant left + air.size == leaf and left <= leaf <= end
    invariant every i in 0..air.size { air[i].turned == @turned(left + i, at_ms) }

    // No two leaves are released at once, so each is behind the one on its left.
    prove if leaf > left { @turned(leaf - 1, at_ms) > @turned(leaf, at_ms) }
    air.push(Flight { leaf, turned: @turned(leaf, at_ms) })
    leaf += 1
  }

  prove every waiting in leaf..end { @turned(waiting, at_ms) <= 0 }

  right = @binding.leaves() - leaf
  Pose { binding: @binding, left, air, right, gait: @gait, is_forward: @from < @to }
}

// No leaf goes the wrong way, or further than it can fly in the time.
pub proof fn no_leaf_jumps(move: Move, earlier_ms: ClockMs, later_ms: ClockMs, leaf: Int) {
  require earlier_ms <= later_ms

  spec leftward = move.pose(later_ms).position(leaf) - move.pose(earlier_ms).position(leaf)
  claim 0 <= (if move.from < move.to { leftward } else { -leftward }) <= later_ms - earlier_ms
}

pub proof fn no_flight_is_missed(move: Move, earlier_ms: ClockMs, later_ms: ClockMs) {
  require earlier_ms <= later_ms < earlier_ms + move.gait.flight_ms
  claim move.pose(earlier_ms).runs_into(move.pose(later_ms))

  spec earlier = move.pose(earlier_ms)
  no_leaf_jumps(move, earlier_ms, later_ms, earlier.left - 1)
  no_leaf_jumps(move, earlier_ms, later_ms, earlier.left + earlier.air.size)
}
