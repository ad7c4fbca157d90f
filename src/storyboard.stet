// Describes a film in words, with a line for each move and each pause.
import ./film { Film, Pause }
import ./motion { Move }

// Frames are numbered from 1 here, as their files are.
pub fn describe(film: Film, pauses: [Pause]) -> Text {
  require pauses.size == film.legs.size

  var text = ""
  for index, leg in film.legs {
    for scene in leg.scenes {
      text.add(row(scene.start, scene.end, describe_move(scene.move)))
    }

    text.add(row(leg.arrival, leg.end, "pause on {pauses[index].face.label()}"))
  }

  seconds = (F64(film.frames()) / F64(film.fps)).to_fixed(2)
  text + "{film.frames().with_noun("frame", "frames")}, {seconds} s at {film.fps} a second\n"
}

fn row(start: Size, end: Size, action: Str) -> Text {
  frames = "{start + 1}-{end}"
  "{frames.pad_end(11)} {action}\n"
}

fn describe_move(move: Move) -> Text {
  sheets = move.count().with_noun("sheet", "sheets")
  direction = if move.from < move.to { "forward" } else { "back" }
  match move.gait {
    :single => "turn {sheets} {direction}"
    :riffle => "riffle {sheets} {direction}"
    :cover => {
      verb = if move.to == 0 or move.to == move.binding.leaves() { "close" } else { "open" }
      "{verb} the {if min(move.from, move.to) == 0 { "front" } else { "back" }} cover"
    }
  }
}
