const book = Binding { pages: 20 }  // It has 12 leaves.

test "a cover moves by itself, a near page takes single turns, and a far one takes a riffle" {
  for (from, goal, to, gait) in [
    (0, 9, 1, Gait.cover),
    (1, 0, 0, :cover),
    (12, 3, 11, :cover),
    (11, 12, 12, :cover),
    (1, 4, 4, :single),
    (1, 5, 5, :riffle),
    (4, 0, 1, :single),
    (9, 5, 5, :riffle),
    (1, 12, 11, :riffle),
  ] {
    move = Move.toward(book, from, goal)
    expect (move.to, move.gait) == (to, gait)
  }
}

test "single turns have one sheet in the air, and a riffle has several" {
  for (goal, most) in [(4, 1), (11, 4)] {
    move = Move.toward(book, 1, goal)
    expect List.filled_by(move.duration_ms(), ms => move.pose(ms).air.size).max() == most
  }
}

test "a riffle releases its sheets over about two seconds, unless that would blur or dawdle" {
  (sheets, gap_ms) = each((4, 170), (20, 100), (50, 40), (1000, 30))
  move = Move.toward(Binding { pages: 2 * sheets }, 1, sheets + 1)
  last_release_ms = move.duration_ms() - Gait.riffle.flight_ms
  expect (sheets - 1) * gap_ms <= last_release_ms < sheets * gap_ms
}

fn Pose.turned(self, leaf: Int) -> Int {
  if @air.first_where(flight => flight.leaf == leaf) is some(flight) { return flight.turned }
  if leaf < @left { @gait.flight_ms } else { 0 }
}

test "no leaf jumps or goes the wrong way" {
  (from, goal) = each((0, 1), (1, 3), (1, 11), (11, 2), (6, 4), (12, 11))
  move = Move.toward(book, from, goal)
  for ms in 0..move.duration_ms() {
    (before, after) = (move.pose(ms), move.pose(ms + 1))
    for leaf in 0..book.leaves() {
      expect [0, (goal - from).sign()].has(after.turned(leaf) - before.turned(leaf))
    }
  }
}

// At 24 frames a second, 48 sheets take about one frame each.
test "a quick riffle doesn't look the same from one frame to the next" {
  move = Move.toward(Binding { pages: 96 }, 1, 49)
  fans = List.filled_by(24, frame => move.pose(700 + frame * 1000 / 24).air.map(f => f.turned))
  for frame in 1..fans.size {
    expect fans[frame].any(now => fans[frame - 1].all(before => (now - before).abs() > 10))
  }
}
