import cli
import io
import system
import ./book { Book, can_be_bound }
import ./book_file { BadBook }
import ./film { Film, FrameRate }
import ./flatplan
import ./reel
import ./render { Pixels }
import ./storyboard

// A film is only planned for a book that was read, and that can be bound. Saving one takes a Book.
claim before Film.plan(binding, _, _) {
  any book_file.parse(_) returned read {
    read.binding == binding and can_be_bound(binding, read.stock)
  }
}

// Animates a book being opened, leafed through and riffled.
data Options {
  fps: FrameRate = 24,  // frames a second
  command: Command,
}

type Command =
  | plan(book: cli.File)  // list the moves and pauses, with their frames
  | flatplan(book: cli.File)  // list each page's number, and the draw lines that reach it
  | render(book: cli.File, folder: cli.File, Render)  // save the frames as PPM files

data Render {
  width: Pixels = 800,   // in pixels
  height: Pixels = 600,  // in pixels
  frame: Int?,           // save only this frame, counted from 1
}

Render is cli.Cli
Options is cli.Cli { command as "COMMAND" }

// Each case holds the message for the user.
type Failure = bad_input(Text) | write_failed(Text)

fn read_book(file: cli.File) -> Book {
  text = io.read_text(file.path()) catch e { fail Failure.bad_input("{e}") }
  book_file.parse(text) catch BadBook { line, message } {
    fail Failure.bad_input(if line is some(number) { "line {number}: {message}" } else { message })
  }
}

fn print(text: Str) {
  io.with_stdout(add => add(text)) catch e { fail Failure.write_failed("{e}") }
}

// Many ranges over a long book make far more text than its file has, so it isn't gathered first.
fn print_flatplan(book: Book) {
  io.with_stdout(
    add => for page in 1..=book.binding.pages { add(flatplan.row(book.layout, page)) }
  ) catch e {
    fail Failure.write_failed("{e}")
  }
}

fn save_frames(file: cli.File, fps: FrameRate, folder: Path, wanted: Render) {
  book = read_book(file)
  is_at_risk = reel.is_in_the_way(file.path(), folder) catch e { fail Failure.write_failed("{e}") }
  if is_at_risk {
    fail Failure.bad_input("the book file is in the folder, and is named like a frame")
  }

  film = Film.plan(book.binding, book.pauses, fps)
  format = reel.Format { width: wanted.width, height: wanted.height }
  if wanted.frame is some(number) {
    if number < 1 or number > film.frames() {
      fail Failure.bad_input("--frame must be 1 to {film.frames()} for this film")
    }

    reel.save_one(book, film, format, folder, number) catch e { fail Failure.write_failed("{e}") }
  } else {
    reel.save_all(book, film, format, folder) catch e { fail Failure.write_failed("{e}") }
  }

  saved = if wanted.frame is none { film.frames() } else { 1 }
  print("saved {saved.with_noun("frame", "frames")}\n")
}

fn run(options: Options) {
  match options.command {
    :plan(file) => {
      book = read_book(file)
      print(storyboard.describe(Film.plan(book.binding, book.pauses, options.fps), book.pauses))
    }
    :flatplan(file) => print_flatplan(read_book(file))
    :render(file, folder, wanted) => save_frames(file, options.fps, folder.path(), wanted)
  }
}

fn main() -> u8 {
  options = cli.read<Options>("turning-pages") catch e { return cli.report(e) }
  run(options) catch failure {
    (code, message) = match failure {
      :bad_input(message) => (u8(2), message)
      :write_failed(message) => (u8(3), message)
    }

    return io.report(code, "turning-pages: {system.unquoted_line(message)}")
  }

  0
}
