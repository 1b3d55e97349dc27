// These tests run the real main on a simulated machine.
import server/scenarios { CommandResult, run_command, write_file }

const player: [u8] = embed "../examples/player.tv"

fn with_tool(scene: fn()) {
  scenarios.run(main, autostart: false, () => {
    write_file("player.tv", player)
    scene()
  })
}

fn refusal(message: Str) -> CommandResult {
  CommandResult { exit_code: 2, stderr: "reachable: {message}\n" }
}

test "graph prints where each key leads" with scenarios {
  expected = `
    player starts on keep_watching when not in_intro and idle
    button         presses  up  down  left           right      back          ok
    rewind         2        .   .     .              pause      pause         .
    pause          1        .   .     rewind         forward    pause         .
    forward        2        .   .     pause          subtitles  pause         .
    subtitles      3        .   .     forward        .          pause         .
    keep_watching  0        .   .     .              stop       @close:pause  @close:pause
    stop           1        .   .     keep_watching  .          @close:pause  @leave
    `
  with_tool(() => {
    expect run_command("graph player.tv --when 'idle and not in_intro'")
      == CommandResult { stdout: "{expected}\n" }
    expect run_command("graph player.tv").stdout.count("player starts on") == 4
  })
}

test "a file may have a byte-order mark and Windows line endings" with scenarios {
  with_tool(() => {
    write_file("a.tv", "\u{feff}screen s \{ # é\r\n}\r\n")
    expect run_command("graph a.tv") == CommandResult {
      stdout: "s starts on (nothing)\nbutton  presses  up  down  left  right  back  ok\n",
    }
  })
}

test "bad input is refused with its place" with scenarios {
  with_tool(() => {
    write_file("typo.tv", "screen s \{\n  button b at 1 2\n}")
    write_file("never.tv", `screen s { condition a require a require not a }`)
    expect run_command("graph gone.tv") == refusal("gone.tv: no such file or folder")
    expect run_command("graph typo.tv") == refusal("typo.tv:2:17: expected `,`")
    expect run_command("graph never.tv")
      == refusal("never.tv: no combination of conditions meets every `require`")
    expect run_command("graph player.tv --when asleep")
      == refusal("--when: column 1: no condition named asleep has been declared")
    expect run_command("graph player.tv --when 'idle and not idle'")
      == refusal("--when: no allowed combination matches")
  })
}
