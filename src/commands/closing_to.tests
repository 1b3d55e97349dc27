// Closing a dialog to a button, through the real command.
import server/scenarios
import ../main { problems, run_check, run_graph, success }

test "graph shows the button that a key closes a dialog to" with scenarios {
  layout = `
    screen details {
      row actions at 0,0 size 100x50 gap 10 { button play button trailer button rate button subtitles }
      dialog tip {
        row answers at 0,200 size 100x50 gap 10 { button show_me ok @close to subtitles button skip ok @close }
      }
    }
    `
  expected = `
    details starts on show_me
    button     presses  up  down  left     right      back         ok
    play       1        .   .     .        trailer    .            .
    trailer    2        .   .     play     rate       .            .
    rate       2        .   .     trailer  subtitles  .            .
    subtitles  1        .   .     rate     .          .            .
    show_me    0        .   .     .        skip       @close:play  @close:subtitles
    skip       1        .   .     show_me  .          @close:play  @close:play
    `
  expect run_graph("tip.tv", layout) == success(expected)
}

test "a dialog closes to its first available target in each combination" with scenarios {
  layout = `
    screen home {
      condition online fixed
      condition watching fixed
      button search at 0,0 size 100x50
      row films at 0,100 size 100x50 gap 10 when online { button resume when watching button film repeat 2 }
      dialog welcome {
        button go at 0,300 size 100x50 ok @close to films or @close down @close to resume or @close to film2 up @close to film or @stay
      }
    }
    `
  expected = `
    home starts on go when not online and not watching
    button  presses  up  down  left  right  back           ok
    search  1        .   .     .     .      .              .
    go      0        .   !     .     .      @close:search  @close:search

    home starts on go when not online and watching
    button  presses  up  down  left  right  back           ok
    search  1        .   .     .     .      .              .
    go      0        .   !     .     .      @close:search  @close:search

    home starts on go when online and not watching
    button  presses  up            down          left   right  back           ok
    search  1        .             film1         .      .      .              .
    film1   1        search        .             .      film2  .              .
    film2   1        search        .             film1  .      .              .
    go      0        @close:film1  @close:film2  .      .      @close:search  @close:film1

    home starts on go when online and watching
    button  presses  up            down           left    right  back           ok
    search  1        .             resume         .       film2  .              .
    resume  1        search        .              .       film1  .              .
    film1   1        search        .              resume  film2  .              .
    film2   2        .             .              film1   .      .              .
    go      0        @close:film1  @close:resume  .       .      @close:search  @close:resume
    `
  expect run_graph("list.tv", layout) == success(expected)
}

test "a dialog closes to a button of an earlier one, even if that's named to" with scenarios {
  layout = `
    screen gift {
      button send at 0,0 size 100x50
      dialog form {
        row fields at 0,100 size 100x50 gap 10 { button from ok @close button to }
      }
      dialog warning back @close to to { button fix at 0,200 size 100x50 ok @close }
    }
    `
  expected = `
    gift starts on fix
    button  presses  up  down  left  right  back         ok
    send    2        .   .     .     .      .            .
    from    1        .   .     .     to     @close:send  @close:send
    to      1        .   .     from  .      @close:send  .
    fix     0        .   .     .     .      @close:to    @close:from
    `
  expect run_graph("names.tv", layout) == success(expected)
}

test "a dialog stays open if the button that it closes to is hidden" with scenarios {
  layout = `
    screen home {
      condition watching fixed
      row hero at 0,0 size 100x50 gap 10 { button play button resume when watching }
      dialog welcome back @stay ok @close to resume {
        button go at 0,200 size 100x50
      }
    }
    `
  expected = `
    hidden.tv:4: hidden target: ok is aimed at resume (hidden)
      when: not watching (1 of 2 combinations)
    hidden.tv:5: trap: the region around go has no exit
      when: not watching (1 of 2 combinations)
      example: not watching
      presses: none, since the highlight starts on go
      region: go
    hidden.tv: 2 problems in 3 buttons and 2 combinations
    `
  expect run_check("hidden.tv", layout) == problems(expected)
}

test "a trap that a dialog closes into is reported" with scenarios {
  layout = `
    screen home {
      button play at 0,0 size 100x50 down @stay
      row legal at 0,500 size 100x50 gap 10 up @stay { button terms button privacy }
      dialog notice {
        row answers at 0,200 size 100x50 gap 10 { button agree ok @close button read ok @close to privacy }
      }
    }
    `
  expected = `
    trap.tv:3: trap: the region around terms has no exit
      presses: right ok, starting on agree
      region: terms, privacy
    trap.tv: 1 problem in 5 buttons and 1 combination
    `
  expect run_check("trap.tv", layout) == problems(expected)
}
