// The painter's own workings. Its pictures are tested in placement.tests, light.tests,
// fine_ink.tests and gutter.tests.
import ./book_file
import ./pictures { camera_for }

test "a picture has a header, and three bytes for each pixel" {
  book = book_file.parse("pages 12\npause 1 1")
  picture = ppm(book, Pose.flat(book.binding, 1), 17, 21)
  expect picture.starts_with("P6\n17 21\n255\n") and picture.size == 13 + 17 * 21 * 3
}

// At the fold of a curl, one pixel sees two facets that are nearly parallel, from opposite sides.
test "a pixel that sees both sides of a sheet mixes its two pages" {
  book = book_file.parse("""
    pages 2
    pause 1 1
    draw 1
      rect #ff0000 0 0 148 210
    draw 2
      rect #00ff00 0 0 148 210
    """)
  camera = camera_for(book, Pose.flat(book.binding, 1))
  [a, b, c] = [vec2(0.0, 0.0), vec2(148.0, 0.0), vec2(74.0, 210.0)].map(place => {
    model.Corner { position: vec3(place.x, place.y, 0.0), normal: vec3(0.0, 0.0, 1.0), place }
  }) else panic("a triangle has three corners")

  triangles = [[a, b, c], [a, c, b]].map(corners => Triangle { corners, finish: :print(1) })
  sides = triangles.map(triangle => triangle.side_seen_from(camera.eye))
  artwork = artwork_in_sight(book, triangles, sides)
  stage = Stage { book, camera, triangles, sides, artwork, shadows: ShadowMap(triangles, 16) }

  pixel = camera.project(vec3(74.0, 70.0, 0.0)).xy()
  color = stage.pixel_color(pixel, [0, 0, 0, 0, 0, 0, 1, 1, 1])
  expect color.g > 0.0 and F64(color.r / color.g).is_near(2.0, 0.2)
}
