// These tests run the real main on a simulated machine.
import server/scenarios { CommandResult, run_command, write_file }

const home: [u8] = embed "../examples/home.tv"
const player: [u8] = embed "../examples/player.tv"

// A layout file's name and its text.
pub type File = (Text, Text)

// Runs the command in a folder that has the examples and these files.
pub fn run_tool(command: Str, files: [File] = []) -> CommandResult {
  var result = CommandResult {}
  scenarios.run(main, autostart: false, () => {
    write_file("player.tv", player)
    write_file("home.tv", home)
    for (name, layout) in files { write_file(name, layout) }
    result = run_command(command)
  })

  result
}

pub fn run_check_all(files: [File]) -> CommandResult {
  run_tool("check {files.map(((name, _)) => name).join(" ")}", files)
}

pub fn run_check(name: Str, layout: Str) -> CommandResult { run_check_all([(name, layout)]) }

pub fn run_graph(name: Str, layout: Str, options: Str = "") -> CommandResult {
  run_tool("graph {name} {options}", [(name, layout)])
}

pub fn success(output: Str) -> CommandResult { CommandResult { stdout: "{output}\n" } }

pub fn problems(report: Str) -> CommandResult { CommandResult { ..success(report), exit_code: 1 } }

// `messages` has a line for each file that's refused.
pub fn refusal(messages: Str) -> CommandResult {
  stderr = messages.lines().map(message => "reachable: {message}\n").join("")
  CommandResult { exit_code: 2, stderr }
}

test "graph prints where each key leads" with scenarios {
  expected = `
    player starts on keep_watching when not in_intro and idle
    button         presses  up  down  left           right      back          ok
    rewind         2        .   .     .              pause      pause         .
    pause          1        .   .     rewind         forward    pause         .
    forward        2        .   .     pause          subtitles  pause         .
    subtitles      3        .   .     forward        .          pause         .
    keep_watching  0        .   .     .              stop       @close:pause  @close:pause
    stop           1        .   .     keep_watching  .          @close:pause  @leave
    `
  expect run_tool("graph player.tv --when 'idle and not in_intro'") == success(expected)
  expect run_tool("graph player.tv").stdout.count("player starts on") == 4
}

test "graph marks a misaimed key and an unreachable button, and omits a hidden one" with scenarios {
  layout = `
    screen s {
      condition on
      button a at 0,0 size 9x9 up c
      button b at 5,5 size 9x9
      button c at 0,50 size 9x9 when on
    }
    `
  expected = `
    s starts on a when not on
    button  presses  up  down  left  right  back  ok
    a       0        !   .     .     .      .     .
    b       -        .   .     .     .      .     .
    `
  expect run_graph("a.tv", layout, "--when 'not on'") == success(expected)
}

test "a file may have a byte-order mark and Windows line endings" with scenarios {
  expect run_graph("a.tv", "\u{feff}screen s \{ # é\r\n}\r\n")
    == success("s starts on (nothing)\nbutton  presses  up  down  left  right  back  ok")
}

test "bad input is refused with its place" with scenarios {
  expect run_tool("graph gone.tv") == refusal("gone.tv: no such file or folder")
  expect run_graph("typo.tv", "screen s \{\n  button b at 1 2\n}")
    == refusal("typo.tv:2:17: expected `,`")
  expect run_graph("never.tv", `screen s { condition a require a require not a }`)
    == refusal("never.tv: no combination of conditions meets every `require`")
  expect run_tool("graph player.tv --when asleep")
    == refusal("--when: column 1: no condition named asleep has been declared")
  expect run_tool("graph player.tv --when 'idle and not idle'")
    == refusal("--when: no allowed combination matches")
}

test "check reports the mistakes in the home screen" with scenarios {
  expected = `
    home.tv:9: too far: search takes more than 3 presses
      when: payment_due (2 of 5 combinations)
      example: signed_in and not watching and payment_due
      presses: right ok up left, starting on pay
    home.tv:15: unreachable: no presses lead to voice
      when: signed_in (4 of 5 combinations)
    home.tv:17: hidden target: up is aimed at profile (hidden)
      when: not signed_in (1 of 5 combinations)
    home.tv:18: vanishing selection: resume can be hidden with no fallback in view
      when: watching (2 of 5 combinations)
      example: signed_in and watching and not payment_due
      presses: none, since the highlight starts on resume
      then: watching turns off
    home.tv:33: trap: the region around terms has no exit
      when: payment_due (2 of 5 combinations)
      example: signed_in and not watching and payment_due
      presses: down, starting on pay
      region: terms, privacy
    home.tv:9: press count: search takes 2 to 4 presses
      reached: always
      worst case: signed_in and not watching and payment_due
      presses: right ok up left, starting on pay
    home.tv: 5 problems in 23 buttons and 5 combinations
    `
  expect run_tool("check home.tv") == problems(expected)
}

test "check goes through every file, and exits with the worst code" with scenarios {
  clean = run_tool("check player.tv")
  expect clean.exit_code == 0
    and clean.stdout.ends_with("player.tv: 0 problems in 7 buttons and 4 combinations\n")
  expect run_tool("check home.tv player.tv").exit_code == 1
  expect run_tool("check gone.tv player.tv")
    == CommandResult { ..refusal("gone.tv: no such file or folder"), stdout: clean.stdout }
  expect run_tool("check").exit_code == 2
}

test "each copy of a button has its budget" with scenarios {
  layout = `
    screen tiles {
      row top at 0,0 size 100x50 { button tile repeat 3 important within 1 }
    }
    `
  expected = `
    tiles.tv:2: too far: tile3 takes more than 1 press
      presses: right right, starting on tile1
    tiles.tv:2: press count: tile1 takes 0 presses
      presses: none, since the highlight starts on tile1
    tiles.tv:2: press count: tile2 takes 1 press
      presses: right, starting on tile1
    tiles.tv:2: press count: tile3 takes 2 presses
      presses: right right, starting on tile1
    tiles.tv: 1 problem in 3 buttons and 1 combination
    `
  expect run_check("tiles.tv", layout) == problems(expected)
}

test "each copy of a button has its fallback" with scenarios {
  layout = `
    screen details {
      condition extras
      row actions at 0,0 size 100x50 { button play button extra repeat 2 when extras fallback play }
    }
    `
  expect run_check("extras.tv", layout)
    == success("extras.tv: 0 problems in 3 buttons and 2 combinations")
}

test "each copy of a button has its size, and not its group's" with scenarios {
  layout = `
    screen keys {
      row top at 0,0 size 100x50 { button wide repeat 2 size 200x50 }
      row bottom at 0,100 size 100x50 { button key repeat 4 }
    }
    `
  expected = `
    keys starts on wide1
    button  presses  up     down  left   right  back  ok
    wide1   0        .      key1  .      wide2  .     .
    wide2   1        .      key3  wide1  .      .     .
    key1    1        wide1  .     .      key2   .     .
    key2    2        wide1  .     key1   key3   .     .
    key3    2        wide2  .     key2   key4   .     .
    key4    3        wide2  .     key3   .      .     .
    `
  expect run_graph("keys.tv", layout) == success(expected)
}

// Up doesn't lead from the films back to the menu. Their grid also has the given options.
fn films_with(options: Str) -> Text {
  """
    screen films \{
      row menu at 60,40 size 200x60 gap 20 \{ button search button settings }
      grid all at 60,200 size 300x170 gap 20 columns 3 up @stay {options} \{ button film repeat 6 }
    }
    """
}

test "opening a film is no way out of a trap" with scenarios {
  expected = `
    films.tv:3: trap: the region around film1 has no exit
      presses: down, starting on search
      region: film1, film2, film3, film4, film5, film6
    films.tv: 1 problem in 8 buttons and 1 combination
    `
  expect run_check("films.tv", films_with("ok @leave")) == problems(expected)
  expect run_graph("films.tv", films_with("ok @leave")).stdout.count("@leave\n") == 6
}

test "back or an arrow is a way out of the films" with scenarios {
  expected = `
    menu.tv: 0 problems in 8 buttons and 1 combination
    back.tv: 0 problems in 8 buttons and 1 combination
    left.tv: 0 problems in 8 buttons and 1 combination
    `
  expect run_check_all([
    ("menu.tv", films_with("ok @leave back menu")),
    ("back.tv", films_with("ok @leave back @leave")),
    ("left.tv", films_with("ok @leave left @leave")),
  ]) == success(expected)
}

test "in a dialog, OK is only a way out of the region where it starts" with scenarios {
  layout = `
    screen home {
      condition due fixed
      button play at 60,300 size 200x80 ok @leave
      dialog billing when due back @stay ok @leave {
        row choices at 650,500 size 300x80 gap 20 { button pay button quit }
        row small_print at 650,620 size 300x40 gap 20 up @stay { button terms button privacy }
      }
    }
    `
  expected = `
    billing.tv:6: trap: the region around terms has no exit
      when: due (1 of 2 combinations)
      example: due
      presses: down, starting on pay
      region: terms, privacy
    billing.tv: 1 problem in 5 buttons and 2 combinations
    `
  expect run_check("billing.tv", layout) == problems(expected)
}

test "whether OK is a way out goes by the dialog's start in each combination" with scenarios {
  layout = `
    screen home {
      condition has_code fixed
      condition offering
      button play at 60,300 size 200x80
      dialog offer when offering back @stay {
        column steps at 650,400 size 300x80 gap 20 {
          button code when has_code
          button pay up @stay ok @leave
        }
      }
    }
    `
  expected = `
    offer.tv:8: trap: the region around pay has no exit
      when: has_code and offering (1 of 4 combinations)
      example: has_code and offering
      presses: down, starting on code
      region: pay
    offer.tv: 1 problem in 3 buttons and 4 combinations
    `
  expect run_check("offer.tv", layout) == problems(expected)
}

test "a dialog behind another has a start of its own" with scenarios {
  layout = `
    screen home {
      condition expired fixed
      condition notice
      button play at 60,300 size 200x80
      dialog renew when expired start pay back @stay {
        row choices at 650,500 size 300x80 gap 20 { button quit ok @leave button pay }
      }
      dialog news when notice back @stay {
        column links at 650,400 size 300x80 gap 20 {
          button more ok @leave
          button dismiss up @stay ok @close
        }
      }
    }
    `
  expect run_check("stack.tv", layout)
    == success("stack.tv: 0 problems in 5 buttons and 4 combinations")
}

test "a press count includes the presses that open a dialog" with scenarios {
  layout = `
    screen account {
      column items at 100,200 size 600x80 gap 10 {
        button profile button plan button devices button help
        button cancel_plan ok @open confirm
      }
      dialog confirm closed {
        row answers at 650,540 size 300x80 gap 20 {
          button keep ok @close
          button really_cancel important within 2 ok @leave
        }
      }
    }
    `
  expected = `
    account.tv:9: too far: really_cancel takes more than 2 presses
      presses: down down down down ok right, starting on profile
    account.tv:9: press count: really_cancel takes 6 presses
      presses: down down down down ok right, starting on profile
    account.tv: 1 problem in 7 buttons and 1 combination
    `
  expect run_check("account.tv", layout) == problems(expected)
}

test "graph shows the keys that open a dialog, and those that go back to its opener"
    with scenarios {
  layout = `
    screen player down @open tracks {
      row controls at 760,900 size 120x80 gap 20 { button pause button more ok @open menu }
      dialog menu closed {
        column choices at 1400,600 size 300x80 { button restart ok @close button audio ok @open tracks }
      }
      dialog tracks closed start french left @close {
        column languages at 1400,600 size 300x80 { button english button french }
      }
      dialog notice { button got_it at 800,500 size 300x80 ok @close }
    }
    `
  expected = `
    player starts on got_it
    button   presses  up       down          left             right  back             ok
    pause    1        .        @open:french  .                more   .                .
    more     2        .        @open:french  pause            .      .                @open:restart
    restart  3        .        audio         .                .      @close:(opener)  @close:(opener)
    audio    4        restart  .             .                .      @close:(opener)  @open:french
    english  3        .        french        @close:(opener)  .      @close:(opener)  .
    french   2        english  .             @close:(opener)  .      @close:(opener)  .
    got_it   0        .        .             .                .      @close:pause     @close:pause
    `
  expect run_graph("player.tv", layout) == success(expected)
}

test "a closed dialog is checked where it can be opened, and reported if it never can"
    with scenarios {
  layout = `
    screen title {
      condition signed_in fixed
      condition rated
      row actions at 60,300 size 200x80 gap 20 {
        button buy ok @open sign_in or @leave
        button rate ok @open rating
      }
      dialog sign_in closed when not signed_in { button code at 700,400 size 300x80 }
      dialog rating closed when signed_in {
        row thumbs at 700,400 size 100x80 { button like button clear when rated }
      }
      dialog forgotten closed { button lost at 700,400 size 300x80 }
    }
    `
  expected = `
    title.tv:6: hidden target: ok is aimed at rating (hidden)
      when: not signed_in (2 of 4 combinations)
    title.tv:10: vanishing selection: clear can be hidden with no fallback in view
      when: signed_in and rated (1 of 4 combinations)
      example: signed_in and rated
      presses: right ok right, starting on buy
      then: rated turns off
    title.tv:12: unreachable: every combination hides or covers lost
    title.tv: 3 problems in 6 buttons and 4 combinations
    `
  expect run_check("title.tv", layout) == problems(expected)
}

// The films can't get back to the hero row, but open its dialog too. `send` has the given options.
fn sharing_with(options: Str) -> Text {
  """
    screen films \{
      row hero at 60,40 size 200x60 gap 20 \{ button play button info ok @open details }
      row all at 60,200 size 200x170 gap 20 up @stay ok @open details \{ button film repeat 3 }
      dialog details closed \{
        row actions at 650,540 size 300x80 gap 20 \{ button watch ok @leave button share ok @open sharing }
      }
      dialog sharing closed \{ button send at 650,540 size 300x80 {options} }
    }
    """
}

test "a shared dialog is no way out, unless back or an arrow leaves from it" with scenarios {
  expected = `
    films.tv:3: trap: the region around film1 has no exit
      presses: down, starting on play
      region: film1, film2, film3
    films.tv: 1 problem in 8 buttons and 1 combination
    away.tv: 0 problems in 8 buttons and 1 combination
    `
  expect run_check_all([("films.tv", sharing_with("")), ("away.tv", sharing_with("right @leave"))])
    == problems(expected)
}

test "a trap among the openers and one in their dialog are both reported" with scenarios {
  layout = `
    screen store {
      button home at 60,40 size 200x60
      row offers at 60,200 size 200x80 gap 20 up @stay { button trailer button rent ok @open pin }
      dialog pin closed back @stay {
        button cancel at 700,300 size 100x80 ok @close
        row digits at 700,400 size 100x80 up @stay { button digit repeat 3 }
      }
    }
    `
  expected = `
    store.tv:3: trap: the region around trailer has no exit
      presses: down, starting on home
      region: trailer, rent
    store.tv:6: trap: the region around digit1 has no exit
      presses: down right ok down, starting on home
      region: digit1, digit2, digit3
    store.tv: 2 problems in 7 buttons and 1 combination
    `
  expect run_check("store.tv", layout) == problems(expected)
}

// A dialog that can't be closed opens another, where OK on `yes` has the given target.
fn billing_where_yes_does(target: Str) -> Text {
  """
    screen home \{
      condition due fixed
      button play at 60,300 size 200x80
      dialog billing when due back @stay \{
        row choices at 650,500 size 300x80 gap 20 \{ button why button pay ok @open sure }
      }
      dialog sure closed \{
        row answers at 650,500 size 300x80 gap 20 \{ button no ok @close button yes ok {target} }
      }
    }
    """
}

test "OK in an opened dialog is a way out where its opener's dialog starts" with scenarios {
  expected = `
    paid.tv: 0 problems in 5 buttons and 2 combinations
    stuck.tv:5: trap: the region around why has no exit
      when: due (1 of 2 combinations)
      example: due
      presses: none, since the highlight starts on why
      region: why, pay
    stuck.tv: 1 problem in 5 buttons and 2 combinations
    `
  expect run_check_all([
    ("paid.tv", billing_where_yes_does("@leave")),
    ("stuck.tv", billing_where_yes_does("@close")),
  ]) == problems(expected)
}

test "a wrong use of closed or @open is refused with its place" with scenarios {
  unmarked = `
    screen s {
      button a at 0,0 size 100x50 ok @open options
      dialog options { button b at 0,0 size 100x50 }
    }
    `
  itself = `
    screen s {
      button a at 0,0 size 100x50 ok @open options
      dialog options closed { button b at 0,0 size 100x50 ok @open options }
    }
    `
  earlier = `
    screen s {
      button a at 0,0 size 100x50 ok @open second
      dialog first closed { button b at 0,0 size 100x50 }
      dialog second closed { button c at 0,0 size 100x50 ok @open first }
    }
    `
  button = `
    screen s {
      button a at 0,0 size 100x50 ok @open a
    }
    `
  unknown = `
    screen s {
      button a at 0,0 size 100x50 ok @open nowhere
    }
    `
  row = `
    screen s {
      row r closed at 0,0 size 100x50 { button a }
    }
    `
  expected = """
    unmarked.tv:2:40: options isn't a `closed` dialog
    itself.tv:3:64: a dialog can only open those written after it
    earlier.tv:4:63: a dialog can only open those written after it
    button.tv:2:40: a isn't a `closed` dialog
    unknown.tv:2:40: nothing is named nowhere
    row.tv:2:9: a row can't have `closed`
    """
  expect run_check_all([
    ("unmarked.tv", unmarked),
    ("itself.tv", itself),
    ("earlier.tv", earlier),
    ("button.tv", button),
    ("unknown.tv", unknown),
    ("row.tv", row),
  ]) == refusal(expected)
}

test "graph shows the button that a key closes a dialog to" with scenarios {
  layout = `
    screen details {
      row actions at 0,0 size 100x50 gap 10 { button play button trailer button rate button subtitles }
      dialog tip {
        row answers at 0,200 size 100x50 gap 10 { button show_me ok @close to subtitles button skip ok @close }
      }
    }
    `
  expected = `
    details starts on show_me
    button     presses  up  down  left     right      back         ok
    play       1        .   .     .        trailer    .            .
    trailer    2        .   .     play     rate       .            .
    rate       2        .   .     trailer  subtitles  .            .
    subtitles  1        .   .     rate     .          .            .
    show_me    0        .   .     .        skip       @close:play  @close:subtitles
    skip       1        .   .     show_me  .          @close:play  @close:play
    `
  expect run_graph("tip.tv", layout) == success(expected)
}

test "counts and budgets go on from the button that a dialog closes to" with scenarios {
  layout = `
    screen details {
      row actions at 0,0 size 100x50 gap 10 {
        button play button trailer button episodes
        button rate important within 1
        button subtitles important within 1
      }
      dialog tip { button show_me at 0,200 size 100x50 ok @close to subtitles }
    }
    `
  expected = `
    counts.tv:4: too far: rate takes more than 1 press
      presses: ok left, starting on show_me
    counts.tv:4: press count: rate takes 2 presses
      presses: ok left, starting on show_me
    counts.tv:5: press count: subtitles takes 1 press
      presses: ok, starting on show_me
    counts.tv: 1 problem in 6 buttons and 1 combination
    `
  expect run_check("counts.tv", layout) == problems(expected)
}

test "a dialog closes to its first available target in each combination" with scenarios {
  layout = `
    screen home {
      condition online fixed
      condition watching fixed
      button search at 0,0 size 100x50
      row films at 0,100 size 100x50 gap 10 when online { button resume when watching button film repeat 2 }
      dialog welcome {
        button go at 0,300 size 100x50 ok @close to films or @close down @close to resume or @close to film2 up @close to film or @stay
      }
    }
    `
  expected = `
    home starts on go when not online and not watching
    button  presses  up  down  left  right  back           ok
    search  1        .   .     .     .      .              .
    go      0        .   !     .     .      @close:search  @close:search

    home starts on go when not online and watching
    button  presses  up  down  left  right  back           ok
    search  1        .   .     .     .      .              .
    go      0        .   !     .     .      @close:search  @close:search

    home starts on go when online and not watching
    button  presses  up            down          left   right  back           ok
    search  1        .             film1         .      .      .              .
    film1   1        search        .             .      film2  .              .
    film2   1        search        .             film1  .      .              .
    go      0        @close:film1  @close:film2  .      .      @close:search  @close:film1

    home starts on go when online and watching
    button  presses  up            down           left    right  back           ok
    search  1        .             resume         .       film2  .              .
    resume  1        search        .              .       film1  .              .
    film1   1        search        .              resume  film2  .              .
    film2   2        .             .              film1   .      .              .
    go      0        @close:film1  @close:resume  .       .      @close:search  @close:resume
    `
  expect run_graph("list.tv", layout) == success(expected)
}

test "a dialog stays open if the button that it closes to is hidden" with scenarios {
  layout = `
    screen home {
      condition watching fixed
      row hero at 0,0 size 100x50 gap 10 { button play button resume when watching }
      dialog welcome back @stay ok @close to resume {
        button go at 0,200 size 100x50
      }
    }
    `
  expected = `
    hidden.tv:4: hidden target: ok is aimed at resume (hidden)
      when: not watching (1 of 2 combinations)
    hidden.tv:5: trap: the region around go has no exit
      when: not watching (1 of 2 combinations)
      example: not watching
      presses: none, since the highlight starts on go
      region: go
    hidden.tv: 2 problems in 3 buttons and 2 combinations
    `
  expect run_check("hidden.tv", layout) == problems(expected)
}

test "a trap that a dialog closes into is reported" with scenarios {
  layout = `
    screen home {
      button play at 0,0 size 100x50 down @stay
      row legal at 0,500 size 100x50 gap 10 up @stay { button terms button privacy }
      dialog notice {
        row answers at 0,200 size 100x50 gap 10 { button agree ok @close button read ok @close to privacy }
      }
    }
    `
  expected = `
    trap.tv:3: trap: the region around terms has no exit
      presses: right ok, starting on agree
      region: terms, privacy
    trap.tv: 1 problem in 5 buttons and 1 combination
    `
  expect run_check("trap.tv", layout) == problems(expected)
}

test "a dialog closes to a button of an earlier one, even if that's named to" with scenarios {
  layout = `
    screen gift {
      button send at 0,0 size 100x50
      dialog form {
        row fields at 0,100 size 100x50 gap 10 { button from ok @close button to }
      }
      dialog warning back @close to to { button fix at 0,200 size 100x50 ok @close }
    }
    `
  expected = `
    gift starts on fix
    button  presses  up  down  left  right  back         ok
    send    2        .   .     .     .      .            .
    from    1        .   .     .     to     @close:send  @close:send
    to      1        .   .     from  .      @close:send  .
    fix     0        .   .     .     .      @close:to    @close:from
    `
  expect run_graph("names.tv", layout) == success(expected)
}

fn closing_to(name: Str) -> Text {
  """
    screen s \{
      button a at 0,0 size 100x50
      dialog first \{ button b at 0,0 size 100x50 ok @close to {name} }
      dialog second \{ button c at 0,0 size 100x50 }
    }
    """
}

test "a wrong use of @close to is refused with its place" with scenarios {
  outside = `
    screen s {
      button a at 0,0 size 100x50 ok @close to a
    }
    `
  expected = `
    own.tv:3:59: b isn't on the screen or in an earlier dialog
    later.tv:3:59: c isn't on the screen or in an earlier dialog
    unknown.tv:3:59: nothing is named nowhere
    screen.tv:3:59: s isn't a button, a row, a column or a grid
    missing.tv:3:60: expected the name of a button, a row, a column or a grid
    outside.tv:2:35: there's no dialog to close here
    `
  expect run_check_all([
    ("own.tv", closing_to("b")),
    ("later.tv", closing_to("c")),
    ("unknown.tv", closing_to("nowhere")),
    ("screen.tv", closing_to("s")),
    ("missing.tv", closing_to("")),
    ("outside.tv", outside),
  ]) == refusal(expected)
}

test "closing to a button doesn't move its dialog's start, so OK is no way out there"
    with scenarios {
  layout = `
    screen home {
      button play at 0,0 size 100x50
      dialog billing back @stay {
        column steps at 0,100 size 100x50 { button cancel ok @close button pay up @stay ok @leave }
      }
      dialog tip back @stay { button go at 0,300 size 100x50 ok @close to pay }
    }
    `
  expected = `
    pay.tv:2: unreachable: every combination hides or covers play
    pay.tv:4: unreachable: no presses lead to cancel
    pay.tv:4: trap: the region around pay has no exit
      presses: ok, starting on go
      region: pay
    pay.tv: 3 problems in 4 buttons and 1 combination
    `
  expect run_check("pay.tv", layout) == problems(expected)
}

test "a shared dialog is neither a shortcut nor an escape" with scenarios {
  layout = `
    screen s {
      row top at 0,0 size 100x50 { button play ok @open menu button rate button info button subtitles }
      button film at 0,100 size 100x50 up @stay right @stay ok @open menu
      dialog menu closed { button show_me at 0,200 size 100x50 ok @close }
    }
    `
  graph = `
    s starts on play
    button     presses  up  down  left  right      back             ok
    play       0        .   film  .     rate       .                @open:show_me
    rate       1        .   film  play  info       .                .
    info       2        .   .     rate  subtitles  .                .
    subtitles  3        .   .     info  .          .                .
    film       1        .   .     .     .          .                @open:show_me
    show_me    1        .   .     .     .          @close:(opener)  @close:(opener)
    `
  report = `
    menu.tv:3: trap: the region around film has no exit
      presses: down, starting on play
      region: film
    menu.tv: 1 problem in 6 buttons and 1 combination
    `
  expect run_graph("menu.tv", layout) == success(graph)
  expect run_check("menu.tv", layout) == problems(report)
}

test "a closed dialog can't jump to a button, and is refused with the reason" with scenarios {
  layout = `
    screen player {
      row controls at 0,0 size 100x50 gap 10 {
        button play ok @open help button forward button audio button subtitles important within 2
      }
      dialog help closed { button show_me at 0,200 size 100x50 ok @close to subtitles or @close }
    }
    `
  reason = "a `closed` dialog always goes back to its opener, so it can't have `@close to`"
  expect run_tool("{each("check", "graph")} jump.tv", [("jump.tv", layout)])
    == refusal("jump.tv:5:73: {reason}")
}

// Declares the features and then the deciders, with a `require` line for each kind of viewer. Each
// row has a + or a - for each feature, and the first is for the viewer whose deciders are all on.
fn table_of_features(deciders: [Text], rows: [Text]) -> Text {
  features = List.filled_by(rows[0].size, index => "f{index + 1}")
  var lines = (features + deciders).map(name => "condition {name}")
  for kind, row in rows {
    viewer = List.filled_by(deciders.size, index => {
      is_on = ((kind >> (deciders.size - 1 - index)) & 1) == 0
      if is_on { deciders[index] } else { "not {deciders[index]}" }
    })

    settings = List.filled_by(row.size, at => if row[at] == '+' {
      features[at]
    } else {
      "not {features[at]}"
    })

    lines.push("require {viewer.join(" and ")} implies {settings.join(" and ")}")
  }

  "screen plans \{ button play at 0,0 size 100x50 {lines.join("\n")} }"
}

test "a table of features is answered at once, though its deciders come last" with scenarios {
  (on, off) = ("+".repeat(30), "-".repeat(30))
  mixed: List<Text> = [
    "+++-+----+-+-++--+-+-+---+--+-+-+-+-++-+",
    "+---+---+-+--+-++++-+-++--+-+--+-----+--",
    "---+-+-++--+++-+++++++--+-+++-++++++++++",
    "+---+--+-++++----+++--++++-+--+---+----+",
    "+++-++--+-++----++--++++++---+--++--+-+-",
    "+---+-+--++-++-+++--++-----++-+--+--+-++",
    "-++-+-+-++-+--++++--+++-++++---+++----+-",
    "++++---+---------+-----+-+-++-+++--+-+++",
  ]
  expected = `
    flags.tv: 0 problems in 1 button and 4 combinations
    mixed.tv: 0 problems in 1 button and 8 combinations
    `
  expect run_check_all([
    ("flags.tv", table_of_features(["member", "kids"], [off, on, off, off])),
    ("mixed.tv", table_of_features(["member", "kids", "abroad"], mixed)),
  ]) == success(expected)
}

// Only `cancel` closes the shop, and it's hidden offline, as is the button that opens the shop.
fn store_with(condition_options: Str = "", shop_options: Str = "") -> Text {
  """
    screen store \{
      condition online {condition_options}
      row hero at 0,0 size 100x50 gap 10 \{ button play button buy when online fallback play ok @open shop }
      dialog shop closed {shop_options} back @stay \{
        button info at 0,200 size 100x50
        button cancel at 110,200 size 100x50 when online fallback info ok @close
      }
    }
    """
}

test "a trap is reported in a dialog that's left open as the conditions change" with scenarios {
  expected = `
    stuck.tv:5: trap: the region around info has no exit
      when: not online (1 of 2 combinations)
      example: not online
      left open: shop
      presses: none, since the highlight starts on info
      region: info
    stuck.tv: 1 problem in 4 buttons and 2 combinations
    `
  expect run_check("stuck.tv", store_with()) == problems(expected)
}

test "a selection that can vanish is reported in a dialog that's left open" with scenarios {
  layout = `
    screen store {
      condition online
      row hero at 0,0 size 100x50 gap 10 { button play button buy when online fallback play ok @open shop }
      condition member fixed
      dialog shop closed {
        row choices at 0,200 size 100x50 gap 10 {
          button cancel ok @close
          button downloads when member or not online
        }
      }
    }
    `
  expected = `
    lost.tv:8: vanishing selection: downloads can be hidden with no fallback in view
      when: not online and not member (1 of 4 combinations)
      example: not online and not member
      left open: shop
      presses: right, starting on cancel
      then: online turns on
    lost.tv: 1 problem in 4 buttons and 4 combinations
    `
  expect run_check("lost.tv", layout) == problems(expected)
}

test "a button that only a dialog that's left open shows isn't reported, and counts are as before"
    with scenarios {
  layout = `
    screen store {
      condition online
      row hero at 0,0 size 100x50 gap 10 { button play button buy when online fallback play ok @open shop }
      dialog shop closed {
        row choices at 0,200 size 100x50 gap 10 {
          button pay when online fallback retry
          button retry when not online fallback pay
          button cancel important within 3 ok @close
        }
      }
    }
    `
  expected = `
    retry.tv:8: press count: cancel takes 3 presses
      reached: online (1 of 2 combinations)
      worst case: online
      presses: right ok right, starting on play
    retry.tv: 0 problems in 5 buttons and 2 combinations
    `
  expect run_check("retry.tv", layout) == success(expected)
}

test "a dialog isn't left open if its own `when` closes it, or if only a fixed condition would"
    with scenarios {
  closes = store_with(shop_options: "when online")
  fixed = store_with(condition_options: "fixed")
  expected = `
    closes.tv: 0 problems in 4 buttons and 2 combinations
    fixed.tv: 0 problems in 4 buttons and 2 combinations
    `
  expect run_check_all([("closes.tv", closes), ("fixed.tv", fixed)]) == success(expected)
}

test "a finding's example is one where its dialog isn't left open, if it has any" with scenarios {
  layout = `
    screen store {
      condition online
      row hero at 0,0 size 100x50 gap 10 { button play button buy when online fallback play ok @open shop }
      dialog shop closed back @stay {
        row choices at 0,200 size 100x50 gap 10 fallback cancel {
          button cancel right pay ok @close
          button pay when online
          button gift
        }
        button terms at 0,300 size 100x50 up @stay right @stay
      }
    }
    `
  expected = `
    both.tv:6: hidden target: right is aimed at pay (hidden)
      when: not online (1 of 2 combinations)
      left open: shop
    both.tv:8: unreachable: no presses lead to gift
      when: not online (1 of 2 combinations)
      left open: shop
    both.tv:10: trap: the region around terms has no exit
      when: always
      example: online
      presses: right ok down, starting on play
      region: terms
    both.tv: 3 problems in 6 buttons and 2 combinations
    `
  expect run_check("both.tv", layout) == problems(expected)
}

test "a dialog is left open too if it's opened from one that's left open" with scenarios {
  layout = `
    screen store {
      condition online
      row hero at 0,0 size 100x50 gap 10 { button play button buy when online fallback play ok @open shop }
      dialog shop closed {
        row choices at 0,200 size 100x50 gap 10 fallback cancel {
          button cancel ok @close
          button why when not online ok @open network
        }
      }
      dialog network closed back @stay {
        button done at 0,400 size 100x50 ok @close
        button advice at 0,500 size 100x50 up @stay
      }
    }
    `
  expected = `
    chain.tv:12: trap: the region around advice has no exit
      when: always
      example: not online
      left open: network
      presses: down, starting on done
      region: advice
    chain.tv: 1 problem in 6 buttons and 2 combinations
    `
  expect run_check("chain.tv", layout) == problems(expected)
}
