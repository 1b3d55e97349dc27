// Conditions and fallbacks, through the real command.
import server/scenarios
import ../feature_tables { FeatureTable, numbered, viewers_by }
import ../main { problems, run_check, run_check_all, success }

test "each copy of a button has its fallback" with scenarios {
  layout = `
    screen details {
      condition extras
      row actions at 0,0 size 100x50 { button play button extra repeat 2 when extras fallback play }
    }
    `
  expect run_check("extras.tv", layout)
    == success("extras.tv: 0 problems in 3 buttons and 2 combinations")
}

// Declares the features and then the deciders, with a `require` line for each kind of viewer. Each
// row has a + or a - for each feature, and the first is for the viewer whose deciders are all on.
fn table_of_features(deciders: [Text], rows: [Text]) -> Text {
  plans = FeatureTable(
    viewers_by(deciders.map(name => [name])),
    numbered("f", rows[0].size),
    (viewer, feature) => rows[viewer][feature] == '+',
  )
  lines = plans.names().map(name => "condition {name}") + plans.rules.map(rule => "require {rule}")
  "screen plans \{ button play at 0,0 size 100x50 {lines.join("\n")} }"
}

test "a table of features is answered at once, though its deciders come last" with scenarios {
  (on, off) = ("+".repeat(30), "-".repeat(30))
  mixed: List<Text> = [
    "+++-+----+-+-++--+-+-+---+--+-+-+-+-++-+",
    "+---+---+-+--+-++++-+-++--+-+--+-----+--",
    "---+-+-++--+++-+++++++--+-+++-++++++++++",
    "+---+--+-++++----+++--++++-+--+---+----+",
    "+++-++--+-++----++--++++++---+--++--+-+-",
    "+---+-+--++-++-+++--++-----++-+--+--+-++",
    "-++-+-+-++-+--++++--+++-++++---+++----+-",
    "++++---+---------+-----+-+-++-+++--+-+++",
  ]
  expected = `
    flags.tv: 0 problems in 1 button and 4 combinations
    mixed.tv: 0 problems in 1 button and 8 combinations
    `
  expect run_check_all([
    ("flags.tv", table_of_features(["member", "kids"], [off, on, off, off])),
    ("mixed.tv", table_of_features(["member", "kids", "abroad"], mixed)),
  ]) == success(expected)
}

test "a screen that's empty isn't blamed for its start as well" with scenarios {
  layout = `
    screen library start resume {
      condition online fixed
      condition saved fixed
      condition watching fixed
      row items at 0,0 size 100x50 gap 10 when online or saved { button browse button resume when online and saved }
      dialog tip when watching { button got_it at 0,200 size 100x50 }
    }
    `
  expected = `
    library.tv:1: vanishing selection: library has no button to highlight
      when: not online and not saved (2 of 8 combinations)
    library.tv:1: hidden target: start is aimed at resume (hidden)
      when: sometimes (4 of 8 combinations)
      example: not online and saved and not watching
    library.tv: 2 problems in 3 buttons and 8 combinations
    `
  expect run_check("library.tv", layout) == problems(expected)
}

test "the change that loses a button has to hide its fallbacks too" with scenarios {
  layout = `
    screen title {
      condition watching
      condition online
      row actions at 0,0 size 100x50 gap 10 {
        button info
        button resume when watching and online fallback play or download
        button play when online fallback info
        button download when watching fallback info
      }
    }
    `
  expected = `
    then.tv:6: vanishing selection: resume can be hidden with no fallback in view
      when: watching and online (1 of 4 combinations)
      example: watching and online
      presses: right, starting on info
      then: watching turns off and online turns off
    then.tv: 1 problem in 4 buttons and 4 combinations
    `
  expect run_check("then.tv", layout) == problems(expected)
}
