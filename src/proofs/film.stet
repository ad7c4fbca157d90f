// The cases of `no_leaf_changes_stacks_unseen`. `index` picks a leg, and `nth` one of its scenes.
part of film

proof fn still_after_pause(film: Film, index: Size) {
  require index < film.legs.size, film.legs[index].end < film.frames()

  spec next = film.pose(film.legs[index].end)
  claim next.left == film.legs[index].opening and next.air.is_empty()

  prove film.legs[index + 1].start() == film.legs[index].end
}

proof fn still_after_scene(film: Film, index: Size, nth: Size) {
  require index < film.legs.size, nth < film.legs[index].scenes.size

  spec scenes = film.legs[index].scenes
  spec next = film.pose(scenes[nth].end)
  claim next.left == scenes[nth].move.to and next.air.is_empty()

  prove if nth + 1 < scenes.size { scenes[nth + 1].start == scenes[nth].end }
}

proof fn scene_runs_on(film: Film, index: Size, nth: Size, frame: Size) {
  require index < film.legs.size, nth < film.legs[index].scenes.size, film.fps >= 2
  require film.legs[index].scenes[nth].start <= frame < film.legs[index].scenes[nth].end
  claim film.pose(frame).runs_into(film.pose(frame + 1))

  scene = film.legs[index].scenes[nth]
  now_ms = (frame - scene.start) * 1000 / film.fps
  next_ms = (frame + 1 - scene.start) * 1000 / film.fps

  // Frames are at most half a second apart, and every flight takes longer.
  prove now_ms <= next_ms <= now_ms + 501
  motion.no_flight_is_missed(scene.move, now_ms, next_ms)
  if frame + 1 == scene.end {
    prove next_ms >= scene.move.duration_ms()
    still_after_scene(film, index, nth)
  }
}
