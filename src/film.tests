type Small = Int where 0 <= it <= 30
type ShortMs = Int where 1 <= it <= 3000
type SlowRate = Int where 1 <= it <= 30

fn poses(film: Film) -> List<Pose> { List.filled_by(film.frames(), frame => film.pose(frame)) }

test "the book opens, riffles, pauses, turns back and closes" {
  pauses =
    [(Face.page(15), 1000), (:page(13), 250), (:back, 10)].map(((face, ms)) => Pause { face, ms })
  film = Film.plan(Binding { pages: 20 }, pauses, 10)
  expect film.legs.map(leg => leg.scenes.map(scene => scene.move.gait))
    == [[:cover, :riffle], [:single], [:riffle, :cover]]
  expect film.legs.map(leg => (leg.arrival, leg.end)) == [(32, 42), (53, 56), (83, 84)]
}

test "a pause that's repeated is held twice" {
  pause = Pause { face: :front, ms: 500 }
  film = Film.plan(Binding { pages: 1 }, [pause, pause], 3)
  expect poses(film).map(pose => (pose.left, pose.air.size)) == List.filled(4, (0, 0))
}

// This knows nothing of legs. It watches the frames, as the bookbinder would.
test "a viewer finds each page lying flat for its time, in order" (
  last_page: Small,
  wishes: List<(Small, ShortMs)>,
  fps: SlowRate,
) {
  pages = last_page + 1
  asked = wishes.first_items(6).map(((page, ms)) => (page % pages + 1, ms))
  pauses = asked.map(((page, ms)) => Pause { face: :page(page), ms })
  var next = 0, flat_frames = 0
  for pose in poses(Film.plan(Binding { pages }, pauses, fps)) {
    (page, ms) = asked.get(next) else break
    pages_on_left = 2 * (pose.left - 1)
    is_shown = pose.air.is_empty() and pages_on_left <= page <= pages_on_left + 1
    flat_frames = if is_shown { flat_frames + 1 } else { 0 }
    if flat_frames * 1000 >= ms * fps {
      next += 1
      flat_frames = 0
    }
  }

  expect next == asked.size
}

test "the film starts closed, and no sheet changes sides between two frames" (stops: List<Small>) {
  pauses = stops.first_items(4).map(stop => {
    face: Face = if stop == 0 { :front } else if stop == 30 { :back } else { :page(stop) }
    Pause { face, ms: 1 }
  })

  var left = 0, left_or_air = 0
  for frame, pose in poses(Film.plan(Binding { pages: 29 }, pauses, 10)) {
    if frame == 0 { expect pose.left == 0 and pose.air.is_empty() }
    expect pose.left <= left_or_air and left <= pose.left + pose.air.size
    left = pose.left
    left_or_air = pose.left + pose.air.size
  }
}
