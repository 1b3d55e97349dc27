// The tables that `graph` prints, through the real command.
import server/scenarios
import ../main { run_graph, run_tool, success }

test "graph prints where each key leads" with scenarios {
  expected = `
    player starts on keep_watching when not in_intro and idle
    button         presses  up  down  left           right      back          ok
    rewind         2        .   .     .              pause      pause         .
    pause          1        .   .     rewind         forward    pause         .
    forward        2        .   .     pause          subtitles  pause         .
    subtitles      3        .   .     forward        .          pause         .
    keep_watching  0        .   .     .              stop       @close:pause  @close:pause
    stop           1        .   .     keep_watching  .          @close:pause  @leave
    `
  expect run_tool("graph player.tv --when 'idle and not in_intro'") == success(expected)
  expect run_tool("graph player.tv").stdout.count("player starts on") == 4
}

test "graph marks a misaimed key and an unreachable button, and omits a hidden one" with scenarios {
  layout = `
    screen s {
      condition on
      button a at 0,0 size 9x9 up c
      button b at 5,5 size 9x9
      button c at 0,50 size 9x9 when on
    }
    `
  expected = `
    s starts on a when not on
    button  presses  up  down  left  right  back  ok
    a       0        !   .     .     .      .     .
    b       -        .   .     .     .      .     .
    `
  expect run_graph("a.tv", layout, "--when 'not on'") == success(expected)
}

test "each copy of a button has its size, and not its group's" with scenarios {
  layout = `
    screen keys {
      row top at 0,0 size 100x50 { button wide repeat 2 size 200x50 }
      row bottom at 0,100 size 100x50 { button key repeat 4 }
    }
    `
  expected = `
    keys starts on wide1
    button  presses  up     down  left   right  back  ok
    wide1   0        .      key1  .      wide2  .     .
    wide2   1        .      key3  wide1  .      .     .
    key1    1        wide1  .     .      key2   .     .
    key2    2        wide1  .     key1   key3   .     .
    key3    2        wide2  .     key2   key4   .     .
    key4    3        wide2  .     key3   .      .     .
    `
  expect run_graph("keys.tv", layout) == success(expected)
}
