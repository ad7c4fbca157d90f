// Shading and shadows, in the finished pixels.
import vectors { vec3 }
import ./book { Book, board }
import ./book_file
import ./geometry { Vec2 }
import ./helpers { turn_ms }
import ./motion { Move, Pose }
import ./pictures { camera_for, paint, seen_at }

fn red_at(book: Book, pose: Pose, point: Vec2) -> Int { paint(book, pose).under(point).red }

test "an upright leaf shades the page below it" {
  book = book_file.parse("pages 12\npause 1 1")
  from = each(0, 3)
  move = Move.toward(book.binding, from, from + 1)
  levels = [move.duration_ms() / 2, move.duration_ms()].map(ms => {
    pose = move.pose(ms)
    red_at(book, pose, camera_for(book, pose).project(vec3(30.0, 160.0, 0.0)).xy())
  })

  expect levels[0] < 190 and levels[1] > 230
}

test "an upright sheet shades the table, and the sheets that follow it in a riffle" {
  book = book_file.parse("pages 12\npause 1 1\nstiffness 10")

  // The first point is on the table beyond the head. A riffle's sheets would hide it.
  (goal, point) = each((2, vec3(50.0, 226.0, -board)), (7, vec3(45.0, 160.0, 0.0)))
  move = Move.toward(book.binding, 1, goal)
  (flat, upright) = (move.pose(0), move.pose(move.gait.flight_ms / 2))
  pixel = camera_for(book, flat).project(point).xy()
  expect red_at(book, upright, pixel) < red_at(book, flat, pixel) * 85 / 100
}

test "both flat pages are bright, and a page darkens as it faces away from the lamp" {
  book = book_file.parse("pages 12\npause 1 1\nstiffness 10")
  levels = [0, 400, 700, turn_ms].map(ms => {
    pose = Move.toward(book.binding, 3, 4).pose(ms)
    red_at(book, pose, seen_at(book, pose, 3, 100.0, 105.0))
  })

  expect levels[0] > 230 and levels[1] > 230 and levels[2] < 210 and levels[3] > 230
}
