// Saves a film in a folder, as a file for each frame.
import io
import ./book { Book }
import ./film { Film }
import ./render { Pixels }

pub data Format { width: Pixels, height: Pixels }

// Files are numbered from 1.
fn file_name(number: Int) -> Text { "frame-{number.zero_pad(5)}.ppm" }

fn number_of(name: Str) -> Int? {
  claim if result is some(number) { name == file_name(number) }

  number = try name.trim_prefix("frame-").trim_suffix(".ppm").to_int()
  if name == file_name(number) { number } else { none }
}

fn path_in(folder: Path, name: Str) -> Path { "{folder}/{name}" }

// Whether some film that's saved in the folder would replace or remove this file.
pub fn is_in_the_way(file: Path, folder: Path) -> Bool {
  // A pipe has no real path.
  path = io.real_path(file) catch io.Error { reason: :missing, .. } { return false }
  name = path.cut_last('/').1 else path
  number_of(name) is some(number) and number >= 1 and io.is_same_file(file, path_in(folder, name))
}

// Frames can be made again, so they aren't worth the wait for a sync.
fn save(folder: Path, number: Int, picture: [u8]) {
  claim before io.save(path, bytes) {
    path == path_in(folder, file_name(number)) and bytes == picture
  }

  claim if succeeds { io.save returned _ }
  claim never uses files except [io.save]

  io.save(path_in(folder, file_name(number)), picture, durable: false)
}

fn remove(folder: Path, name: Str) {
  claim before io.remove(path, _) { path == path_in(folder, name) }
  claim never uses files except [io.remove]

  io.remove(path_in(folder, name), durable: false)
}

spec fn is_frame(picture: [u8], book: Book, film: Film, format: Format, number: Int) -> Bool {
  1 <= number <= film.frames()
    and picture == render.ppm(book, film.pose(number - 1), format.width, format.height)
}

pub fn save_one(book: Book, film: Film, format: Format, folder: Path, number: Int) {
  require 1 <= number <= film.frames()
  claim before save(into, saved, picture) {
    into == folder and saved == number and is_frame(picture, book, film, format, number)
  }

  claim if succeeds { save returned _ }
  claim never uses files except [io.make_folders, save]

  io.make_folders(folder)
  save(folder, number, render.ppm(book, film.pose(number - 1), format.width, format.height))
}

pub fn save_all(book: Book, film: Film, format: Format, folder: Path) {
  // The frames are saved in order, each with the picture of its own pose, and none is left out.
  claim before save(into, number, picture) {
    into == folder
      and number == save.calls.size + 1
      and is_frame(picture, book, film, format, number)
  }

  claim if succeeds { save.calls.size == film.frames() and save never failed }

  // Nothing is removed until the whole film is saved, and then only the names of later frames.
  claim before io.remove(_, _) { save.calls.size == film.frames() and save never failed }
  claim before remove(from, name) {
    from == folder and number_of(name) is some(number) and number > film.frames()
  }

  claim never uses files except [io.make_folders, save, io.list, remove]

  io.make_folders(folder)
  var picture = List<u8>()
  for frame in 0..film.frames() {
    invariant if frame > 0 { is_frame(picture, book, film, format, frame) }

    // A pause is painted only once.
    pose = film.pose(frame)
    if frame == 0 or pose != film.pose(frame - 1) {
      picture = render.ppm(book, pose, format.width, format.height)
    }

    save(folder, frame + 1, picture)
  }

  // The end of an earlier, longer film would otherwise play on after this one.
  for entry in io.list(folder) {
    is_later = number_of(entry.name) is some(number) and number > film.frames()
    if is_later and entry.stat.kind is not :folder { remove(folder, entry.name) }
  }
}
