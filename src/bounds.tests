fn box_at(x: F64, y: F64, reach: u8) -> Bounds { Bounds.around([vec2(x, y)], F64(reach) / 8.0) }

test "the runs take in every box once, and each is one near box or lies to one side" (
  count: u16,
  reach: u8,
  place: (u8, u8, u8),
) {
  query = box_at(F64(place.0), F64(place.1), place.2)
  boxes = List.filled_by(Int(count) % 1100, i => {
    box_at(128.0 * (F64(i) / 30.0).sin().abs(), 128.0 * (F64(i) / 17.0).sin().abs(), reach)
  })

  tree = Tree(boxes)
  var next = 0
  for run in tree.runs(query) {
    expect run.first == next and run.end > next
    next = run.end
    inside = boxes[run.first..run.end]
    is_aside = inside.all(box => box.high.x < query.low.x)
      or inside.all(box => box.low.x > query.high.x)
      or inside.all(box => box.high.y < query.low.y)
      or inside.all(box => box.low.y > query.high.y)
    expect if run.is_near { inside.size == 1 and not is_aside } else { is_aside }
  }

  expect next == boxes.size
}

test "a query on a long outline takes only a few runs" {
  boxes = List.filled_by(100_000, i => {
    angle = 6.28 * F64(i) / 100_000.0
    box_at(1000.0 * angle.cos(), 1000.0 * angle.sin(), 1)
  })

  tree = Tree(boxes)
  query = each(box_at(0.0, 0.0, 4), box_at(0.0, 1000.0, 4))
  expect tree.runs(query).count() < 100
}
