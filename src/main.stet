import cli
import io
import system
import ./book { Book }
import ./book_file { BadBook }
import ./film { Film, FrameRate }
import ./storyboard

// Animates a book being opened, leafed through and riffled.
data Options {
  fps: FrameRate = 24,  // frames a second
  command: Command,
}

type Command =
  | plan(book: cli.File)  // list the moves and pauses, with their frames

Options is cli.Cli { command as "COMMAND" }

// Each case holds the message for the user.
type Failure = bad_input(Text) | write_failed(Text)

fn read_book(file: cli.File) -> Book {
  text = io.read_text(file.path()) catch e { fail Failure.bad_input("{e}") }
  book_file.parse(text) catch BadBook { line, message } {
    fail Failure.bad_input(if line is some(number) { "line {number}: {message}" } else { message })
  }
}

fn print(text: Str) {
  io.with_stdout(add => add(text)) catch e { fail Failure.write_failed("{e}") }
}

fn run(options: Options) {
  match options.command {
    :plan(file) => {
      book = read_book(file)
      print(storyboard.describe(Film.plan(book.binding, book.pauses, options.fps), book.pauses))
    }
  }
}

fn main() -> u8 {
  options = cli.read<Options>("turning-pages") catch e { return cli.report(e) }
  run(options) catch failure {
    (code, message) = match failure {
      :bad_input(message) => (u8(2), message)
      :write_failed(message) => (u8(3), message)
    }

    return io.report(code, "turning-pages: {system.unquoted_line(message)}")
  }

  0
}
