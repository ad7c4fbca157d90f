import vectors { vec3 }

fn picture(band: Band) -> List<Text> {
  List.filled_by(band.rows, row => {
    List.filled_by(band.width, column => band.owner(column, row).map(n => "{n}") else ".").join("")
  })
}

test "the nearer facet wins, where two cut through each other" {
  level = Facet(vec3(0.0, 0.0, 3.0), vec3(6.2, 0.0, 3.0), vec3(0.0, 6.2, 3.0))
  rising = Facet(vec3(1.0, 1.0, 1.0), vec3(1.0, 3.0, 1.0), vec3(99.0, 1.0, 99.0))
  expect picture(Band([level, rising], 7, 0, 4)) == ["000000.", "0001111", "0001111", "000...."]
  expect picture(Band([level, rising], 7, 2, 2)) == ["0001111", "000...."]
}

test "facets that share edges cover each cell exactly once" (x: u8, y: u8) {
  hub = vec3(F64(x % 33) / 4.0, F64(y % 33) / 4.0, 0.0)
  rim = [vec3(-1.5, -1.5, 0.0), vec3(9.5, -1.5, 0.0), vec3(9.5, 9.5, 0.0), vec3(-1.5, 9.5, 0.0)]
  bands = List.filled_by(4, i => Band([Facet(hub, rim[i], rim[(i + 1) % 4])], 8, 0, 8))
  for i in 0..64 {
    expect bands.count(band => band.owner(i % 8, i / 8) is not none) == 1
  }
}
