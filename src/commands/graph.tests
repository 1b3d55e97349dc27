// The tables that `graph` prints, through the real command.
import server/scenarios
import ../main { run_graph, run_tool, success }

test "graph prints where each key leads" with scenarios {
  expected = `
    player starts on keep_watching when not in_intro and idle
    button         presses  up  down  left           right      back          ok
    rewind         2        .   .     .              pause      pause         .
    pause          1        .   .     rewind         forward    pause         .
    forward        2        .   .     pause          subtitles  pause         .
    subtitles      3        .   .     forward        .          pause         .
    keep_watching  0        .   .     .              stop       @close:pause  @close:pause
    stop           1        .   .     keep_watching  .          @close:pause  @leave
    `
  expect run_tool("graph player.tv --when 'idle and not in_intro'") == success(expected)
  expect run_tool("graph player.tv").stdout.count("player starts on") == 4
}

test "graph marks a misaimed key and an unreachable button, and omits a hidden one" with scenarios {
  layout = `
    screen s {
      condition on
      button a at 0,0 size 9x9 up c
      button b at 5,5 size 9x9
      button c at 0,50 size 9x9 when on
    }
    `
  expected = `
    s starts on a when not on
    button  presses  up  down  left  right  back  ok
    a       0        !   .     .     .      .     .
    b       -        .   .     .     .      .     .
    `
  expect run_graph("a.tv", layout, "--when 'not on'") == success(expected)
}

test "each copy of a button has its size, and not its group's" with scenarios {
  layout = `
    screen keys {
      row top at 0,0 size 100x50 { button wide repeat 2 size 200x50 }
      row bottom at 0,100 size 100x50 { button key repeat 4 }
    }
    `
  expected = `
    keys starts on wide1
    button  presses  up     down  left   right  back  ok
    wide1   0        .      key1  .      wide2  .     .
    wide2   1        .      key3  wide1  .      .     .
    key1    1        wide1  .     .      key2   .     .
    key2    2        wide1  .     key1   key3   .     .
    key3    2        wide2  .     key2   key4   .     .
    key4    3        wide2  .     key3   .      .     .
    `
  expect run_graph("keys.tv", layout) == success(expected)
}

test "graph prints a table for each allowed combination that --when matches" with scenarios {
  layout = `
    screen plans {
      condition free fixed
      condition basic fixed
      condition gold fixed
      require one_of(free, basic, gold)
      button play at 60,0 size 100x50
      row offers at 0,100 size 100x50 gap 20 { button upgrade when free button help button legal when not free }
    }
    `
  expected = `
    plans starts on play when not free and basic and not gold
    button  presses  up    down  left  right  back  ok
    play    0        .     help  .     .      .     .
    help    1        play  .     .     legal  .     .
    legal   2        play  .     help  .      .     .

    plans starts on play when free and not basic and not gold
    button   presses  up    down     left     right  back  ok
    play     0        .     upgrade  .        .      .     .
    upgrade  1        play  .        .        help   .     .
    help     2        play  .        upgrade  .      .     .
    `
  expect run_graph("plans.tv", layout, "--when 'not gold'") == success(expected)
}

test "of two --when options, the last is used" with scenarios {
  layout = `
    screen home {
      condition kids fixed
      row menu at 0,0 size 100x50 gap 10 { button play button store when not kids }
    }
    `
  expected = `
    home starts on play when kids
    button  presses  up  down  left  right  back  ok
    play    0        .   .     .     .      .     .
    `
  expect run_graph("two.tv", layout, "--when 'not kids' --when kids") == success(expected)
}
