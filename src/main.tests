// These tests run the real main on a simulated machine.
import server/scenarios { CommandResult, run_command }

fn with_tool(scene: fn()) {
  files = [
    ("tour", "pages 20\npause 2 1\npause 19 0.5\npause back 1\npause 17 1\npause front 1\n"),
    ("bad", "pages 2\n\npause 1 soon\n"),
    ("empty", ""),
  ]
  scenarios.run(main, autostart: false, files: files.map(x => (x.0, x.1.bytes)), scene)
}

fn refusal(code: u8, message: Str) -> CommandResult {
  CommandResult { exit_code: code, stderr: "turning-pages: {message}\n" }
}

test "plan lists every move and pause" with scenarios {
  stdout = """
    1-15        open the front cover
    16-26       turn 1 sheet forward
    27-36       pause on page 2
    37-55       riffle 8 sheets forward
    56-60       pause on page 19
    61-71       turn 1 sheet forward
    72-86       close the back cover
    87-96       pause on the back cover
    97-111      open the back cover
    112-133     turn 2 sheets back
    134-143     pause on page 17
    144-162     riffle 8 sheets back
    163-177     close the front cover
    178-187     pause on the front cover
    187 frames, 18.70 s at 10 a second

    """
  with_tool(() => {
    expect run_command("plan tour --fps 10") == CommandResult { stdout }
  })
}

test "a bad book or option is refused" with scenarios {
  with_tool(() => {
    seconds = "seconds from 0.001 to 86400, to three places at most"
    expect run_command("plan bad") == refusal(2, "line 3: expected {seconds}, but found 'soon'")
    expect run_command("plan empty") == refusal(2, "there's no 'pages' line")
    expect run_command("plan x") == refusal(2, "\"x\": no such file or folder")
    expect run_command("plan tour --fps 0").exit_code == 2
  })
}
