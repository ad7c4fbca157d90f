// The timeline: which moves lead to each pause, and how the book stands in each frame.
part proofs/film

import ./binding { Binding, Face }
import ./motion { Move, Pose }

pub type FrameRate = Int where 1 <= it <= 240
pub type PauseMs = Int where 1 <= it <= 24 * 60 * 60 * 1000

pub data Pause { face: Face, ms: PauseMs }

// Frames are counted from 0, and a range of them leaves out its end.
pub data Scene { move: Move, start: Size, end: Size }

// The way to one pause, and the pause itself, which lasts from `arrival` to `end`.
pub data Leg { scenes: List<Scene>, opening: Size, arrival: Size, end: Size }

pub type Film {
  pub readonly binding: Binding,
  pub readonly fps: FrameRate,
  pub readonly legs: List<Leg>,
}
  claim every leg in @legs { leg.opening <= @binding.leaves() and leg.arrival < leg.end }
  claim every leg in @legs {
    every scene in leg.scenes { scene.move.binding == @binding and scene.fits_its_move(@fps) }
  }

  // No move goes the wrong way, or past the pause that it leads to.
  claim every leg in @legs {
    every scene in leg.scenes { scene.move.heads_for(leg.opening) }
  }

  // The whole distance to a pause decides between single turns and a riffle.
  claim every leg in @legs {
    every scene in leg.scenes { scene.move.goes_all_the_way(leg.opening) }
  }

  // The book is closed in frame 0, and each leg takes up where and when the one before it ended.
  claim if @legs.size > 0 { @legs[0].continues(0, 0) }
  claim every i in 1..@legs.size { @legs[i].continues(@legs[i - 1].opening, @legs[i - 1].end) }

  // The scenes and the pauses come in order, and don't overlap.
  claim every leg in @legs { in_order(leg.scenes, leg.start(), leg.arrival) }
  claim every later in 0..@legs.size {
    every earlier in 0..later { @legs[earlier].end <= @legs[later].start() }
  }

// This rounds up, so that nothing is cut short.
fn frames_for(ms: Int, fps: FrameRate) -> Int { (ms * fps).ceil_div(1000) }

// Whether these are the fewest frames that last this long.
spec fn just_covers(frames: Int, ms: Int, fps: Int) -> Bool {
  (frames - 1) * 1000 < ms * fps <= frames * 1000
}

spec fn Scene.fits_its_move(self, fps: Int) -> Bool {
  @start < @end and just_covers(@end - @start, @move.duration_ms(), fps)
}

spec fn Leg.fulfills(self, pause: Pause, binding: Binding, fps: Int) -> Bool {
  binding.shows(@opening, pause.face) and just_covers(@end - @arrival, pause.ms, fps)
}

// Whether the scenes lead from one opening and frame to another, each starting where and when the
// one before it ended.
spec fn leads(scenes: [Scene], from: Int, start: Int, to: Int, end: Int) -> Bool {
  if scenes.size == 0 { return from == to and start == end }
  scenes[0].move.from == from
    and scenes[0].start == start
    and scenes[scenes.size - 1].move.to == to
    and scenes[scenes.size - 1].end == end
    and every i in 1..scenes.size {
      scenes[i].move.from == scenes[i - 1].move.to and scenes[i].start == scenes[i - 1].end
    }
}

spec fn in_order(scenes: [Scene], start: Int, end: Int) -> Bool {
  start <= end and every later in 0..scenes.size {
    start <= scenes[later].start
      and scenes[later].end <= end
      and every earlier in 0..later { scenes[earlier].end <= scenes[later].start }
  }
}

spec fn Leg.start(self) -> Int {
  if @scenes.size == 0 { @arrival } else { @scenes[0].start }
}

spec fn Leg.continues(self, from: Int, start: Int) -> Bool {
  leads(@scenes, from, start, @opening, @arrival)
}

fn plan_leg(binding: Binding, from: Size, start: Size, pause: Pause, fps: FrameRate) -> Leg {
  require from <= binding.leaves(), binding.has(pause.face)
  claim result.fulfills(pause, binding, fps)
  claim result.opening <= binding.leaves() and start <= result.arrival < result.end
  claim every scene in result.scenes { scene.move.binding == binding and scene.fits_its_move(fps) }
  claim every scene in result.scenes { scene.move.heads_for(result.opening) }
  claim every scene in result.scenes { scene.move.goes_all_the_way(result.opening) }
  claim result.continues(from, start) and in_order(result.scenes, start, result.arrival)

  goal = binding.opening_for(pause.face)
  var scenes = List<Scene>(), opening = from, frame = start
  while opening != goal {
    invariant leads(scenes, from, start, opening, frame) and in_order(scenes, start, frame)

    move = Move.toward(binding, opening, goal)
    end = frame + frames_for(move.duration_ms(), fps)
    scenes.push(Scene { move, start: frame, end })
    opening = move.to
    frame = end
  }

  Leg { scenes, opening: goal, arrival: frame, end: frame + frames_for(pause.ms, fps) }
}

// The film begins with the book closed, and ends with its last pause.
pub fn Film.plan(binding: Binding, pauses: [Pause], fps: FrameRate) -> Film {
  require pauses.all(pause => binding.has(pause.face))
  claim result.binding == binding and result.fps == fps and result.legs.size == pauses.size

  // Each pause gets an opening that shows its page, for the time that was asked, rounded up.
  claim every i in 0..pauses.size { result.legs[i].fulfills(pauses[i], binding, fps) }

  var legs = List<Leg>(), opening: Size = 0, frame: Size = 0
  for pause in pauses {
    invariant opening == (legs.last()?.opening else 0) and frame == (legs.last()?.end else 0)

    leg = plan_leg(binding, opening, frame, pause, fps)
    opening = leg.opening
    frame = leg.end
    legs.push(leg)
  }

  Film { binding, fps, legs }
}

pub fn Film.frames(self) -> Size {
  claim every leg in @legs { leg.end <= result }
  claim result == 0 or any leg in @legs { leg.end == result }

  @legs.last()?.end else 0
}

pub fn Film.pose(self, frame: Size) -> Pose {
  require frame < @frames()
  claim never panics
  claim terminates
  claim result.binding == @binding

  // In every frame of a pause, the book lies flat at that pause's opening.
  claim every leg in @legs {
    if leg.arrival <= frame < leg.end { result.air.is_empty() and result.left == leg.opening }
  }

  // In every frame of a scene, the book is as far through that move as the clock says.
  claim every leg in @legs {
    every scene in leg.scenes {
      if scene.start <= frame < scene.end {
        result == scene.move.pose((frame - scene.start) * 1000 / @fps)
      }
    }
  }

  // No frame is outside both.
  claim any leg in @legs {
    leg.arrival <= frame < leg.end or any scene in leg.scenes { scene.start <= frame < scene.end }
  }

  leg = @legs.first_where(each => frame < each.end) else panic("the last leg ends the film")
  if frame >= leg.arrival { return Pose.flat(@binding, leg.opening) }

  scene = leg.scenes.first_where(each => frame < each.end) else panic("a scene ends at the arrival")
  prove scene.start <= frame
  prove scene.move.duration_ms() <= 100_000_000
  prove (frame - scene.start) * 1000 < 240 * 100_000_000
  scene.move.pose((frame - scene.start) * 1000 / @fps)
}

pub proof fn the_film_starts_closed(film: Film) {
  require film.frames() > 0
  claim film.pose(0).left == 0 and film.pose(0).air.is_empty()
}

// This knows nothing of scenes or legs, so it also holds where two of them meet. At one frame a
// second, a riffled sheet's whole flight can fall between two frames.
pub proof fn no_leaf_changes_stacks_unseen(film: Film, frame: Size) {
  require film.fps >= 2, frame + 1 < film.frames()
  claim film.pose(frame).runs_into(film.pose(frame + 1))

  index = film.legs.find_where(each => frame < each.end) else return
  leg = film.legs[index]
  if frame >= leg.arrival {
    if frame + 1 == leg.end { still_after_pause(film, index) }
  } else if leg.scenes.find_where(each => frame < each.end) is some(nth) {
    scene_runs_on(film, index, nth, frame)
  }
}
