// Runs the real main on a simulated machine. These tests are about its files and exit codes. Those
// in commands/ use the same helpers, and have a file for each subject.
import server/scenarios { CommandResult, run_command, write_file }

const home: [u8] = embed "../examples/home.tv"
const player: [u8] = embed "../examples/player.tv"

// A layout file's name and its text.
pub type File = (Text, Text)

// Runs the command in a folder that has the examples and these files.
pub fn run_tool(command: Str, files: [File] = []) -> CommandResult {
  var result = CommandResult {}
  scenarios.run(main, autostart: false, () => {
    write_file("player.tv", player)
    write_file("home.tv", home)
    for (name, layout) in files { write_file(name, layout) }
    result = run_command(command)
  })

  result
}

pub fn run_check_all(files: [File]) -> CommandResult {
  run_tool("check {files.map(((name, _)) => name).join(" ")}", files)
}

pub fn run_check(name: Str, layout: Str) -> CommandResult { run_check_all([(name, layout)]) }

pub fn run_graph(name: Str, layout: Str, options: Str = "") -> CommandResult {
  run_tool("graph {name} {options}", [(name, layout)])
}

pub fn success(output: Str) -> CommandResult { CommandResult { stdout: "{output}\n" } }

pub fn problems(report: Str) -> CommandResult { CommandResult { ..success(report), exit_code: 1 } }

// `messages` has a line for each file that's refused.
pub fn refusal(messages: Str) -> CommandResult {
  stderr = messages.lines().map(message => "reachable: {message}\n").join("")
  CommandResult { exit_code: 2, stderr }
}

test "a file may have a byte-order mark and Windows line endings" with scenarios {
  expect run_graph("a.tv", "\u{feff}screen s \{ # é\r\n}\r\n")
    == success("s starts on (nothing)\nbutton  presses  up  down  left  right  back  ok")
}

test "check reports the mistakes in the home screen" with scenarios {
  expected = `
    home.tv:9: too far: search takes more than 3 presses
      when: payment_due (2 of 5 combinations)
      example: signed_in and not watching and payment_due
      presses: right ok up left, starting on pay
    home.tv:15: unreachable: no presses lead to voice
      when: signed_in (4 of 5 combinations)
    home.tv:17: hidden target: up is aimed at profile (hidden)
      when: not signed_in (1 of 5 combinations)
    home.tv:18: vanishing selection: resume can be hidden with no fallback in view
      when: watching (2 of 5 combinations)
      example: signed_in and watching and not payment_due
      presses: none, since the highlight starts on resume
      then: watching turns off
    home.tv:33: trap: the region around terms has no exit
      when: payment_due (2 of 5 combinations)
      example: signed_in and not watching and payment_due
      presses: down, starting on pay
      region: terms, privacy
    home.tv:9: press count: search takes 2 to 4 presses
      reached: always
      worst case: signed_in and not watching and payment_due
      presses: right ok up left, starting on pay
    home.tv: 5 problems in 23 buttons and 5 combinations
    `
  expect run_tool("check home.tv") == problems(expected)
}

test "check goes through every file, and exits with the worst code" with scenarios {
  clean = run_tool("check player.tv")
  expect clean.exit_code == 0
    and clean.stdout.ends_with("player.tv: 0 problems in 7 buttons and 4 combinations\n")
  expect run_tool("check home.tv player.tv").exit_code == 1
  expect run_tool("check gone.tv player.tv")
    == CommandResult { ..refusal("gone.tv: no such file or folder"), stdout: clean.stdout }
  expect run_tool("check").exit_code == 2
}

test "check goes on past a file that allows no combination" with scenarios {
  impossible = `
    screen s {
      condition kids
      require kids and not kids
      button play at 0,0 size 100x50
    }
    `
  messages = """
    gone.tv: no such file or folder
    never.tv: no combination of conditions meets every `require`
    """
  files: List<File> = [
    ("never.tv", impossible),
    ("fine.tv", `screen s { button play at 0,0 size 100x50 }`),
  ]
  expect run_tool("check gone.tv never.tv fine.tv", files) == CommandResult {
    ..refusal(messages),
    stdout: "fine.tv: 0 problems in 1 button and 1 combination\n",
  }
}
