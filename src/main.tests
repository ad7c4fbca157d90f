// These tests run the real main on a simulated machine.
import file_details
import server/scenarios {
  CommandResult, main_host, read_file, read_file_bytes, run_command, write_file,
}
import ./pictures { Picture }

const shut_book = "pages 2\npause front 0.5\n"

fn with_tool(scene: fn()) {
  files = [
    ("tour", "pages 20\npause 2 1\npause 19 0.5\npause back 1\npause 17 1\npause front 1\n"),
    ("short", "pages 4\ndraw 3\ndisc #ff0000 70 100 60\npause 3 1.1\npause 1 0.1\n"),
    ("shut", shut_book),
    ("bad", "pages 2\n\npause 1 soon\n"),
    ("empty", ""),
  ]
  scenarios.run(main, autostart: false, files: files.map(x => (x.0, x.1.bytes)), scene)
}

fn refusal(code: u8, message: Str) -> CommandResult {
  CommandResult { exit_code: code, stderr: "turning-pages: {message}\n" }
}

test "plan lists every move and pause" with scenarios {
  stdout = """
    1-15        open the front cover
    16-26       turn 1 sheet forward
    27-36       pause on page 2
    37-55       riffle 8 sheets forward
    56-60       pause on page 19
    61-71       turn 1 sheet forward
    72-86       close the back cover
    87-96       pause on the back cover
    97-111      open the back cover
    112-133     turn 2 sheets back
    134-143     pause on page 17
    144-162     riffle 8 sheets back
    163-177     close the front cover
    178-187     pause on the front cover
    187 frames, 18.70 s at 10 a second

    """
  with_tool(() => {
    expect run_command("plan tour --fps 10") == CommandResult { stdout }
  })
}

test "plan reads a byte-order mark and CR LF, and rounds each pause up by itself" with scenarios {
  lines = [
    "\u{feff}pages 21 // An odd count.",
    "",
    "pause front 0.01",
    "pause front 0.25",
    "pause 9 1",
    "pause 2 0.5",
    "pause back 1",
    "pause inside-back 0.101",
    "pause inside-front 1",
  ]
  stdout = """
    1-1         pause on the front cover
    2-4         pause on the front cover
    5-19        open the front cover
    20-31       riffle 4 sheets forward
    32-41       pause on page 9
    42-74       turn 3 sheets back
    75-79       pause on page 2
    80-101      riffle 10 sheets forward
    102-116     close the back cover
    117-126     pause on the back cover
    127-141     open the back cover
    142-143     pause on the inside of the back cover
    144-167     riffle 11 sheets back
    168-177     pause on the inside of the front cover
    177 frames, 17.70 s at 10 a second

    """
  with_tool(() => {
    write_file("book", lines.join("\r\n") + "\r\n")
    expect run_command("plan book --fps 10") == CommandResult { stdout }
  })
}

test "a bad book or option is refused" with scenarios {
  with_tool(() => {
    seconds = "seconds from 0.001 to 86400, to three places at most"
    expect run_command("plan bad") == refusal(2, "line 3: expected {seconds}, but found 'soon'")
    expect run_command("plan empty") == refusal(2, "there's no 'pages' line")
    expect run_command("plan x") == refusal(2, "\"x\": no such file or folder")
    expect run_command("plan tour --fps 0").exit_code == 2
  })
}

test "a book that's thicker than its pages are wide gets no plan" with scenarios {
  with_tool(() => {
    write_file("thick", "pages 5000\npause 2501 1\n")
    expect run_command("plan thick")
      == refusal(2, "the sheets together are 500 mm thick, but the pages are only 148 mm wide")
  })
}

test "a book may be exactly as thick as its pages are wide, whatever its height" with scenarios {
  (text, stdout) = each(
    (
      "pages 1480\npause 741 1\n",
      """
        1-36        open the front cover
        37-318      riffle 370 sheets forward
        319-342     pause on page 741
        342 frames, 14.25 s at 24 a second

        """,
    ),
    (
      "pages 3000\nthickness 0.07\nsize 105 60\npause 1 1\n",
      """
        1-36        open the front cover
        37-60       pause on page 1
        60 frames, 2.50 s at 24 a second

        """,
    ),
  )
  with_tool(() => {
    write_file("book", text)
    expect run_command("plan book") == CommandResult { stdout }
  })
}

test "flatplan lists each page's number, and the lines that reach it" with scenarios {
  text = """
    pages 14
    number 1-4 roman
    number 9-10 none
    pause 5 1
    draw 3-14 right
      text #333333 4 130 200 #
    draw 3-14 left
      text #333333 4 18 200 #
    draw 5
      text #333333 10 74 60 One
    draw spread 9
      disc #f2b63c 148 105 50
    draw 5-12
      line #999999 0.3 15 20 133 20
    bare 5
    bare 9-10
    """
  stdout = """
    page 1, numbered I: blank
    page 2, numbered II: blank
    page 3, numbered III: line 5
    page 4, numbered IV: line 7
    page 5, numbered 1: line 9
    page 6, numbered 2: lines 7, 13
    page 7, numbered 3: lines 5, 13
    page 8, numbered 4: lines 7, 11, 13
    page 9, unnumbered: line 11
    page 10, unnumbered: blank
    page 11, numbered 5: lines 5, 13
    page 12, numbered 6: lines 7, 13
    page 13, numbered 7: line 5
    page 14, numbered 8: line 7

    """
  with_tool(() => {
    write_file("book", text)
    expect run_command("flatplan book") == CommandResult { stdout }
  })
}

test "flatplan lists empty and repeated drawings, and counts roman pages in the book's order"
    with scenarios {
  text = """
    pages 11
    pause 1 1
    number 11-11 roman
    number 3-6 roman
    bare 1-2
    draw 4
    draw spread inside-front
      rect #d9593d 0 0 296 210
    draw 4-4
    draw 3-3 left
    draw spread 4
    draw spread 5
    draw 2-4
    draw 11
      text #000000 5 74 200 #
    """
  stdout = """
    page 1, numbered 1: line 7
    page 2, numbered 2: blank
    page 3, numbered I: line 13
    page 4, numbered II: lines 6, 9, 11, 12, 13
    page 5, numbered III: lines 11, 12
    page 6, numbered IV: blank
    page 7, numbered 3: blank
    page 8, numbered 4: blank
    page 9, numbered 5: blank
    page 10, numbered 6: blank
    page 11, numbered V: line 14

    """
  with_tool(() => {
    write_file("book", text)
    expect run_command("flatplan book") == CommandResult { stdout }
  })
}

test "flatplan counts comments and blank lines, and puts no commas in a number" with scenarios {
  with_tool(() => {
    write_file("book", "pages 1001\npause 1 1\n{"// A comment.\n\n".repeat(500)}draw 1001")
    expect run_command("flatplan book").stdout.ends_with("\npage 1001, numbered 1001: line 1003\n")
  })
}

test "flatplan refuses the books that plan does, in the same words" with scenarios {
  (text, reason) = each(
    ("pages 20\npause 1 1\nnumber 1-4 roman\nnumber 9-11 none\n", "line 4"),
    ("pages 5\npause 1 1\ndraw spread 5\ndraw spread inside-back\n", "line 4"),
    ("pages 20\npause 1 1\nnumber 7-12 none\nnumber 1-8 roman\n", "line 4"),
    ("pages 1481\npause 741 1\n", "thick"),
    ("pages 2\n", "no 'pause'"),
  )
  with_tool(() => {
    write_file("book", text)
    ended = run_command("flatplan book")
    expect ended.exit_code == 2 and ended.stdout == "" and ended.stderr.contains(reason)
    expect run_command("plan book") == ended and run_command("render book film --frame 1") == ended
  })
}

test "flatplan lists a facing range as it does any other" with scenarios {
  text = """
    pages 8
    number 1-2 roman
    pause 3 1
    draw 2-7 facing
      rect #2f7f9e 138 20 10 30
    draw 1-8 left
      line #999999 0.3 15 20 133 20
    bare 5-6
    draw 6
      disc #f2b63c 74 105 20
    """
  stdout = """
    page 1, numbered I: blank
    page 2, numbered II: lines 4, 6
    page 3, numbered 1: line 4
    page 4, numbered 2: lines 4, 6
    page 5, numbered 3: blank
    page 6, numbered 4: line 9
    page 7, numbered 5: line 4
    page 8, numbered 6: line 6

    """
  with_tool(() => {
    write_file("book", text)
    expect run_command("flatplan book") == CommandResult { stdout }
  })
}

test "a facing range may be one page long, and may be repeated" with scenarios {
  text = """
    pages 5
    pause 1 1
    draw 4-4 facing
    draw spread 4
    draw 1-5 facing
      disc #c03020 130 190 5
    draw 4-4 facing
    """
  stdout = """
    page 1, numbered 1: line 5
    page 2, numbered 2: line 5
    page 3, numbered 3: line 5
    page 4, numbered 4: lines 3, 4, 5, 7
    page 5, numbered 5: lines 4, 5

    """
  with_tool(() => {
    write_file("book", text)
    expect run_command("flatplan book") == CommandResult { stdout }
  })
}

test "a misplaced facing is refused with its line" with scenarios {
  (command, lines, word) = each(
    ("plan book", "draw 1-8 facing\ndraw 1-8 facing left", "left"),
    ("flatplan book", "draw 4-4 facing\ndraw 4 facing", "facing"),
    ("render book film --frame 1", "draw 4-5 facing\ndraw spread 4 facing", "facing"),
  )
  with_tool(() => {
    write_file("book", "pages 8\npause 1 1\n{lines}\n")
    expect run_command(command)
      == refusal(2, "line 4: expected the end of the line, but found '{word}'")
  })
}

test "a bad text is refused with its line, even if it reaches no page" with scenarios {
  (lines, message) = each(
    (
      "draw 1-4\ntext #000000 5 74 200 #\ndraw spread 2\nbare 1\ntext #000000 5 148 100 No. #",
      "line 7: a cover or a spread has no page number for '#'",
    ),
    (
      "draw 3-3 left\ntext #000000 5 74 100 It's 4, no?  // A & B\ntext #000000 5 74 120 A & B",
      "line 5: expected A to Z, 0 to 9 or one of .,-'!?, but found '&'",
    ),
  )
  with_tool(() => {
    write_file("book", "pages 4\npause 1 1\n{lines}\n")
    expect run_command("flatplan book") == refusal(2, message)
  })
}

const tiny = "--fps 4 --width 32 --height 24"

fn frame(folder: Str, number: Int) -> List<u8>? {
  read_file_bytes("{folder}/frame-{number.zero_pad(5)}.ppm")
}

test "render saves every frame, and holds still for all of a pause" with scenarios {
  with_tool(() => {
    expect run_command("plan short --fps 4").stdout.contains("12-16       pause on page 3")
    expect run_command("render short out {tiny}") == CommandResult { stdout: "saved 22 frames\n" }
    for number in 0..=23 {
      expect (frame("out", number) is not none) == (1 <= number <= 22)
    }

    for number in 13..=16 { expect frame("out", number) == frame("out", 12) }
    for number in [1, 10, 18, 22] { expect frame("out", number) != frame("out", 12) }
  })
}

test "the files of a pause show its page, at the size that was asked" with scenarios {
  with_tool(() => {
    expect run_command("render short out {tiny}").exit_code == 0

    // The pause on page 3, which has the red disc, is frames 12 to 16. Frame 22 is that on page 1.
    for number in [1, 12, 13, 14, 15, 16, 22] {
      picture = Picture(frame("out", number) else panic("every frame is saved"), 32, 24)
      has_red = picture.pixels().any(pixel => pixel.red > 200 and pixel.green == 0)
      expect has_red == (12 <= number <= 16)
    }
  })
}

test "facing pages look as if each hand were drawn, wherever the size stands" with scenarios {
  facing = """
    pages 40
    pause 21 1
    draw 1-40 facing
      rect #2f7f9e 105 20 25 30
      line #555555 1.5 10 70 90 70
      line #555555 1.5 10 80 60 80
      polygon #c03020 70 110 110 130 70 150
      ring #24483c 2 100 175 10
      disc #f2b63c 20 175 8
    draw 20
      disc #000000 20 130 8
    size 120 200
    """
  by_hand = """
    pages 40
    size 120 200
    pause 21 1
    draw 1-40 right
      rect #2f7f9e 105 20 25 30
      line #555555 1.5 10 70 90 70
      line #555555 1.5 10 80 60 80
      polygon #c03020 70 110 110 130 70 150
      ring #24483c 2 100 175 10
      disc #f2b63c 20 175 8
    draw 1-40 left
      rect #2f7f9e -10 20 25 30
      line #555555 1.5 110 70 30 70
      line #555555 1.5 110 80 60 80
      polygon #c03020 50 110 10 130 50 150
      ring #24483c 2 20 175 10
      disc #f2b63c 100 175 8
    draw 20
      disc #000000 20 130 8
    """
  with_tool(() => {
    for (name, text) in [("facing", facing), ("by-hand", by_hand)] {
      write_file("{name}.book", text)
      expect run_command("render {name}.book {name} --frame 95")
        == CommandResult { stdout: "saved 1 frame\n" }
    }

    expect frame("facing", 95) is some(picture) and frame("by-hand", 95) == picture
  })
}

test "a frame that's saved alone is the same as in the whole film" with scenarios {
  with_tool(() => {
    expect run_command("render short all {tiny}").exit_code == 0
    for number in 1..=22 {
      expect run_command("render short one {tiny} --frame {number}").stdout == "saved 1 frame\n"
      expect frame("one", number) == frame("all", number) and frame("one", number + 1) is none
    }

    for number in [0, 23] {
      expect run_command("render short one {tiny} --frame {number}")
        == refusal(2, "--frame must be 1 to 22 for this film")
    }
  })
}

test "a shorter film removes the end of a longer one, and nothing else" with scenarios {
  with_tool(() => {
    expect run_command("render tour out {tiny}").exit_code == 0
    others = ["notes", "frame-99.ppm", "frame-00099.png", "00099"]
    for name in others { write_file("out/{name}", "mine") }
    expect run_command("render short out {tiny} --frame 1").exit_code == 0
    expect frame("out", 23) is not none
    expect run_command("render short out {tiny}").exit_code == 0
    expect frame("out", 22) is not none and frame("out", 23) is none and frame("out", 60) is none
    for name in others { expect read_file("out/{name}") == "mine" }
  })
}

test "the frame just past a film's end is removed, and can't be asked for" with scenarios {
  text = "pages 2\npause 1 0.6\n"
  with_tool(() => {
    for path in ["book", "film/frame-00010.ppm", "film/frame-10.ppm"] { write_file(path, text) }
    expect run_command("render book film {tiny}") == CommandResult { stdout: "saved 9 frames\n" }
    for number in 1..=9 { expect frame("film", number) is not none }
    expect read_file("film/frame-10.ppm") == text
    expect run_command("plan film/frame-00010.ppm")
      == refusal(2, "\"film/frame-00010.ppm\": no such file or folder")
    expect run_command("render book film {tiny} --frame 10")
      == refusal(2, "--frame must be 1 to 9 for this film")
  })
}

fn make_folder(path: Str) {
  main_host().edit_disk(disk => { disk.folders[path] = true })
}

fn is_folder(path: Str) -> Bool { main_host().edit_disk(disk => disk.is_folder(path)) }

test "a folder that's named like a later frame is left alone" with scenarios {
  with_tool(() => {
    make_folder("out/frame-00030.ppm")
    write_file("out/frame-00040.ppm/notes", "mine")
    write_file("out/frame-00050.ppm", "earlier")
    expect run_command("render short out {tiny}") == CommandResult { stdout: "saved 22 frames\n" }
    expect is_folder("out/frame-00030.ppm") and read_file("out/frame-00040.ppm/notes") == "mine"
    expect frame("out", 50) is none
  })
}

type Kind = file | empty_folder | full_folder
type Spelling = exact | unpadded | overpadded | other_suffix

fn Spelling.of_frame(self, number: Int) -> Text {
  match self {
    :exact => "frame-{number.zero_pad(5)}.ppm"
    :unpadded => "frame-{number}.ppm"
    :overpadded => "frame-{number.zero_pad(6)}.ppm"
    :other_suffix => "frame-{number.zero_pad(5)}.ppm.bak"
  }
}

test "whatever a folder holds, a film takes the place of its frames and of nothing else" (
  drawn: List<(u8, Spelling, Kind)>,
) with scenarios {
  // The film has two frames. A folder that stands in the way of one has a test of its own.
  var entries = Map<Text, (Kind, Bool)>()
  for (number, spelling, kind) in drawn.first_items(12) {
    if spelling is :exact and 1 <= number <= 2 { continue }
    is_old_frame = spelling is :exact and kind is :file and number > 2
    entries["out/{spelling.of_frame(Int(number))}"] = (kind, is_old_frame)
  }

  with_tool(() => {
    for path, (kind, _) in entries {
      match kind {
        :file => write_file(path, "mine")
        :empty_folder => make_folder(path)
        :full_folder => write_file("{path}/frame-00009.ppm", "mine")
      }
    }

    expect run_command("render shut out {tiny}") == CommandResult { stdout: "saved 2 frames\n" }
    for path, (kind, is_old_frame) in entries {
      match kind {
        :file => expect read_file(path) == if is_old_frame { none } else { "mine" }
        :empty_folder => expect is_folder(path)
        :full_folder => expect read_file("{path}/frame-00009.ppm") == "mine"
      }
    }
  })
}

test "a book file that's named like a frame isn't lost" with scenarios {
  path = each("out/frame-00001.ppm", "out/frame-00050.ppm")
  with_tool(() => {
    write_file(path, shut_book)
    ended = run_command("render {path} out {tiny}")
    expect read_file(path) == shut_book
    expect ended == refusal(2, "the book file is in the folder, and is named like a frame")
  })
}

test "render never changes its book file, by whatever path it's given" with scenarios {
  (path, is_refused) = each(
    ("out/frame-00002.ppm", true),
    ("out/frame-00003.ppm", true),
    ("out/frame-00000.ppm", false),
    ("out/book", false),
    ("out/inner/frame-00002.ppm", false),
    ("frame-00002.ppm", false),
  )
  book = each(path, "out/../{path}", "book-link")
  options = "{each("out", "./out/", "out-link")} {tiny} {each("", "--frame 2")}"
  with_tool(() => {
    write_file(path, shut_book)
    write_file("out/notes", "mine")
    file_details.make_symlink(system.any_path(path), "book-link")
    file_details.make_symlink("out", "out-link")
    ended = run_command("render {book} {options}")
    expect read_file(path) == shut_book
    expect ended.exit_code == if is_refused { 2 } else { 0 }
    if is_refused { expect frame("out", 1) is none }
  })
}

test "a book that's too thick makes, changes and removes nothing" with scenarios {
  (text, thick, wide) = each(
    ("pages 1481\npause 741 1\n", "148.2", "148"),
    ("pages 200\npause 1 1\nthickness 1\nsize 99.9 300\n", "100", "99.9"),
  )
  message = "the sheets together are {thick} mm thick, but the pages are only {wide} mm wide"
  with_tool(() => {
    write_file("thick", text)
    earlier = ["out/frame-00001.ppm", "out/frame-09999.ppm"]
    for path in earlier { write_file(path, "earlier") }
    expect run_command("plan thick") == refusal(2, message)
    for options in ["new", "new --frame 1", "out", "out --frame 1"] {
      expect run_command("render thick {options} {tiny}") == refusal(2, message)
    }

    expect not is_folder("new") and frame("out", 2) is none
    for path in earlier { expect read_file(path) == "earlier" }
  })
}

test "a folder that can't be made is reported" with scenarios {
  with_tool(() => {
    ended = run_command("render short tour {tiny}")
    expect ended.exit_code == 3 and ended.stdout == "" and ended.stderr.contains("tour")
  })
}

test "a frame that can't be saved is reported, and then nothing is removed" with scenarios {
  with_tool(() => {
    // A folder stands where the ninth frame should go.
    expect run_command("render tour out/frame-00009.ppm {tiny} --frame 1").exit_code == 0
    write_file("out/frame-00023.ppm", "earlier")
    for only in ["", "--frame 9"] {
      ended = run_command("render short out {tiny} {only}")
      expect ended.exit_code == 3
        and ended.stdout == ""
        and ended.stderr.contains("frame-00009.ppm")
    }

    expect read_file("out/frame-00023.ppm") == "earlier"
  })
}

test "a full disk is reported, and leaves the earlier film's frames whole" with scenarios {
  with_tool(() => {
    expect run_command("render short out {tiny}").exit_code == 0
    earlier = List.filled_by(22, i => frame("out", i + 1))
    main_host().edit_disk(disk => { disk.free_bytes = 100 })
    expect run_command("render shut out {tiny}")
      == refusal(3, "\"out/frame-00001.ppm\": the disk is full")
    expect List.filled_by(22, i => frame("out", i + 1)) == earlier
  })
}
