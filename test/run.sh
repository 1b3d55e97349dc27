#!/bin/sh
# Runs the built program, $PROGRAM, for its exit codes and on large layouts.
set -eu

# Checks a layout, saves what's printed in the file out, and tests the exit code. One that takes
# too long gives 124.
check() {
  code=0
  timeout 30 "$PROGRAM" check "$1" > out 2>&1 || code=$?
  [ "$code" = "$2" ] || { echo "$1: expected exit code $2, but got $code"; head out; exit 1; }
}

expect_line() {
  grep -qxF -- "$1" out || { echo "expected the line '$1', but got:"; head out; exit 1; }
}

check missing.tv 2
expect_line 'reachable: missing.tv: no such file or folder'

printf '\377' > binary.tv
check binary.tv 2

# A report that can't be written gives 101, whatever the code would have been.
echo 'screen s { button a at 0,0 size 9x9 }' > clean.tv
echo 'screen s {}' > faulty.tv
for command in 'check clean.tv' 'check faulty.tv' 'check clean.tv missing.tv' 'graph clean.tv'; do
  code=0
  "$PROGRAM" $command > /dev/full 2> out || code=$?
  [ "$code" = 101 ] || { echo "$command: expected exit code 101, but got $code"; exit 1; }
  grep -q "couldn't write" out || { echo "$command: the loss wasn't mentioned"; exit 1; }
done

{
  echo 'screen s { condition on require'
  yes not | head -n 1000000
  echo 'on }'
} > deep.tv
check deep.tv 2
expect_line 'reachable: deep.tv:1003:1: a formula may only nest 1,000 deep'

# Every measurement is as large as it may be. The far corner is 99 presses across and 49 down.
cat > grid.tv <<'END'
screen catalog {
  grid films at 2147483647,-2147483647 size 2147483647x2147483647 gap 2147483647 columns 100 {
    button film repeat 4999
    button last important
  }
}
END
check grid.tv 0
expect_line 'grid.tv:4: press count: last takes 148 presses'

# Left does nothing, so all 5,000 buttons lead to a trap, but only the last is in it.
echo 'screen s { row r at 0,0 size 10x10 { button step left @stay repeat 5000 } }' > corridor.tv
check corridor.tv 1
expect_line '  region: step5000'
expect_line 'corridor.tv: 1 problem in 5,000 buttons and 1 combination'

# OK opens each of 5,000 films. That's a way out of the grid only if their dialog starts in it.
cat > picker.tv <<'END'
screen s {
  condition titled fixed
  condition picking
  button play at 0,0 size 10x10
  dialog picker when picking back @stay {
    button title at 0,0 size 10x10 when titled
    grid films at 0,20 size 10x10 columns 100 up @stay ok @leave { button film repeat 5000 }
  }
}
END
check picker.tv 1
expect_line 'picker.tv:7: trap: the region around film1 has no exit'
expect_line '  when: titled and picking (1 of 4 combinations)'
expect_line 'picker.tv: 1 problem in 5,002 buttons and 4 combinations'

# There are over seven billion ways to stack the openers of the last dialog.
cat > nested.tv <<'END'
screen deep {
  grid films at 0,0 size 100x50 columns 10 ok @open d1 { button film repeat 300 }
  dialog d1 closed ok @open d2 { column list1 at 0,0 size 100x50 { button item1_ repeat 30 } }
  dialog d2 closed ok @open d3 { column list2 at 0,0 size 100x50 { button item2_ repeat 30 } }
  dialog d3 closed ok @open d4 { column list3 at 0,0 size 100x50 { button item3_ repeat 30 } }
  dialog d4 closed ok @open d5 { column list4 at 0,0 size 100x50 { button item4_ repeat 30 } }
  dialog d5 closed ok @open d6 { column list5 at 0,0 size 100x50 { button item5_ repeat 30 } }
  dialog d6 closed { row answers at 0,0 size 100x50 { button no button yes important within 7 } }
}
END
check nested.tv 0
expect_line 'nested.tv:8: press count: yes takes 7 presses'
expect_line '  presses: ok ok ok ok ok ok right, starting on film1'
expect_line 'nested.tv: 0 problems in 452 buttons and 1 combination'

# The only way out of 3,000 films is in the last of 2,000 dialogs, each of which opens the next.
{
  echo 'screen s { button home at 0,0 size 10x10'
  echo 'grid films at 0,20 size 10x10 columns 100 up @stay ok @open d1 { button film repeat 3000 }'
  for n in $(seq 1999); do
    echo "dialog d$n closed { button next$n at 0,0 size 10x10 ok @open d$((n + 1)) }"
  done
  echo 'dialog d2000 closed { button last at 0,0 size 10x10 left @leave important } }'
} > chain.tv
check chain.tv 0
expect_line 'chain.tv:2002: press count: last takes 2,001 presses'

# Each of 2,000 dialogs opens the next, but only after the connection has come or gone once more.
{
  echo 'screen s { condition online grid films at 0,0 size 10x10 columns 100 fallback film {'
  echo 'button film repeat 1000 button buy when online ok @open d1 }'
  for n in $(seq 1999); do
    [ $((n % 2)) = 0 ] && when=online || when='not online'
    echo "dialog d$n closed { row r$n at 0,0 size 10x10 fallback wait$n {"
    echo "button wait$n button next$n when $when ok @open d$((n + 1)) } }"
  done
  echo 'dialog d2000 closed back @stay { button last at 0,0 size 10x10 } }'
} > flicker.tv
check flicker.tv 1
expect_line 'flicker.tv:4001: trap: the region around last has no exit'
expect_line '  left open: d2000'
expect_line 'flicker.tv: 1 problem in 5,000 buttons and 2 combinations'

# Each of 2,000 tips closes to the far button of the one behind it, and the last to the far film.
{
  echo 'screen s { grid films at 0,0 size 10x10 columns 100 { button film repeat 999 button end0 important }'
  for n in $(seq 2000); do
    echo "dialog tip$n ok @close to end$((n - 1)) {"
    echo "row answers$n at 0,0 size 10x10 { button skip$n button end$n } }"
  done
  echo '}'
} > tips.tv
check tips.tv 0
expect_line 'tips.tv:1: press count: end0 takes 2,000 presses'
expect_line 'tips.tv: 0 problems in 5,000 buttons and 1 combination'

# Each of 14 conditions adds a button to one trap.
{
  echo 'screen flags {'
  for n in $(seq 14); do echo "condition flag$n"; done
  echo 'row menu at 0,0 size 10x10 fallback first { button first button door left @stay'
  for n in $(seq 14); do echo "button extra$n when flag$n"; done
  echo 'button last important } }'
} > flags.tv
check flags.tv 1
expect_line 'flags.tv:16: trap: the region around door has no exit'
expect_line '  presses: right, starting on first'
expect_line 'flags.tv:31: press count: last takes 2 to 16 presses'
expect_line 'flags.tv: 1 problem in 17 buttons and 16,384 combinations'

# A choice of one in 600 has only 600 combinations.
{
  echo 'screen channels { button watch at 0,0 size 10x10'
  for n in $(seq 600); do echo "condition channel$n fixed"; done
  echo "require one_of($(seq -f 'channel%g' -s , 600)) }"
} > channels.tv
check channels.tv 0
expect_line 'channels.tv: 0 problems in 1 button and 600 combinations'

# The plan decides all 40 features, so there are two combinations, though it's declared after them.
{
  echo 'screen account { button watch at 0,0 size 10x10'
  for n in $(seq 40); do echo "condition feature$n"; done
  echo 'condition gold'
  for n in $(seq 40); do echo "require gold implies feature$n require feature$n implies gold"; done
  echo '}'
} > features.tv
check features.tv 0
expect_line 'features.tv: 0 problems in 1 button and 2 combinations'

# Six conditions decide 200 features, by a line for each of 64 kinds of viewer, and come last.
awk 'BEGIN {
  print "screen plans { button watch at 0,0 size 10x10"
  for (f = 0; f < 200; f++) print "condition feature" f
  for (d = 0; d < 6; d++) print "condition decider" d
  for (kind = 0; kind < 64; kind++) {
    printf "require"
    for (d = 0; d < 6; d++)
      printf " %s %s decider%d", (d ? "and" : ""), (int(kind / 2 ^ d) % 2 ? "" : "not"), d
    for (f = 0; f < 200; f++)
      printf " %s %s feature%d", (f ? "and" : "implies"), (kind * (f + 3) % 67 % 2 ? "" : "not"), f
    print ""
  }
  print "}"
}' > table.tv
check table.tv 0
expect_line 'table.tv: 0 problems in 1 button and 64 combinations'
