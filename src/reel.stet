// Saves a film in a folder, as a file for each frame.
import io
import ./book { Book }
import ./film { Film }
import ./render { Pixels }

pub data Format { width: Pixels, height: Pixels }

// Files are numbered from 1.
fn file_name(number: Int) -> Text { "frame-{number.zero_pad(5)}.ppm" }

fn number_of(name: Str) -> Int? {
  number = try name.trim_prefix("frame-").trim_suffix(".ppm").to_int()
  if name == file_name(number) { number } else { none }
}

// Frames can be made again, so they aren't worth the wait for a sync.
fn save(folder: Path, number: Int, picture: [u8]) {
  io.save("{folder}/{file_name(number)}", picture, durable: false)
}

pub fn save_one(book: Book, film: Film, format: Format, folder: Path, number: Int) {
  require 1 <= number <= film.frames()

  io.make_folders(folder)
  save(folder, number, render.ppm(book, film.pose(number - 1), format.width, format.height))
}

pub fn save_all(book: Book, film: Film, format: Format, folder: Path) {
  io.make_folders(folder)
  var picture = List<u8>()
  for frame in 0..film.frames() {
    // A pause is painted only once.
    pose = film.pose(frame)
    if frame == 0 or pose != film.pose(frame - 1) {
      picture = render.ppm(book, pose, format.width, format.height)
    }

    save(folder, frame + 1, picture)
  }

  // The end of an earlier, longer film would otherwise play on after this one.
  for name in io.list_names(folder) {
    if number_of(name) is some(number) and number > film.frames() {
      io.remove("{folder}/{name}", durable: false)
    }
  }
}
