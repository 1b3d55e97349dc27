# Reviews

## 2027-01-08, of commit 6a230a0

One bug was found, and it's about time. No wrong answer or panic was found.

### Bug: 30 conditions that two others decide take over five minutes, if they're declared first

This writes a table of features with a line for each kind of viewer. It allows four combinations.

    n=30
    on=$(seq -f 'f%g' -s ' and ' $n); off=$(seq -f 'not f%g' -s ' and ' $n)
    { echo 'screen s { button play at 0,0 size 9x9'
      seq -f 'condition f%g' $n
      echo 'condition member condition kids'
      echo "require member and not kids implies $on"
      echo "require member and kids implies $off"
      echo "require not member and kids implies $off"
      echo "require not member and not kids implies $off }"
    } > flags.tv
    tmp/main check flags.tv

**The right answer** is `0 problems in 1 button and 4 combinations`, at once. README.md says that
"conditions that others decide cost little, in whatever order they're declared". With `member` and
`kids` declared before the features, the same file takes 0.002 s.

**The program** printed nothing, and was stopped after five minutes. It takes 3.5 s with `n=20`, 14 s
with 22 and 56 s with 24, so 30 would take about an hour. A table with a random mix of features on
each line is as slow. README.md excuses "a tangle of `require` lines", but this is a plain table.

### For the owner to decide

README.md or NOTES.md allows each of these, but each could hurt a user.

1. **A `closed` dialog can become a trap while it's open, and the report is clean.** Here a viewer
   opens `pay` and goes offline. They're left on `info`, where no key does anything.

       screen s { condition online
         button play at 0,0 size 9x9
         button buy at 20,0 size 9x9 when online fallback play ok @open pay
         dialog pay closed back @stay {
           button info at 0,0 size 9x9
           button cancel at 20,0 size 9x9 when online fallback info ok @close } }

2. **So can the screen, behind a dialog that was closed earlier.** Here a viewer closes `notice` and
   goes to `help`, and then `due` turns on. No key does anything there, and the report is clean.

       screen s { condition due
         button home at 0,0 size 9x9 right help
         button menu at 20,0 size 9x9 when not due fallback home
         button help at 40,0 size 9x9 left menu or @stay down menu or @stay
         dialog notice back @leave {
           button pay at 0,0 size 9x9 ok @leave
           button later at 20,0 size 9x9 when not due fallback pay ok @close } }

3. **`@close to NAME` in a `closed` dialog goes to the opener, and `check` doesn't say so.** This is
   NOTES.md's open question. Here `subs` is "too far", at 3 presses, though the layout says that
   `ok ok` gets there. If only such a key leads into a trap, it's called unreachable instead.

       screen s {
         row r at 0,0 size 9x9 {
           button play ok @open help button b button c button subs important within 2 }
         dialog help closed { button read at 0,0 size 9x9 ok @close to subs } }

4. **A button with a budget passes where nothing opens its dialog.** Here `subs` can't be reached
   when `kids` is on. The count says `reached: not kids`, but there's no finding, and the code is 0.

       screen s { condition kids fixed
         row r at 0,0 size 9x9 { button a button gear when not kids ok @open d }
         dialog d closed { button subs at 0,0 size 9x9 important within 2 } }

### What else was tried

- `graph` and `check` agreed with a new model, written apart from the tests' one, on 5,000 random
  layouts. They had up to five conditions and five dialogs, `repeat`, empty groups and every kind of
  target. It compared each move and count, and each finding's buttons and number of combinations. Of
  hidden targets it compared just the line and key. It didn't compare routes or reasons.
- Keywords as names, names that clash through `repeat`, a byte order mark, CRLF, text that isn't
  ASCII, a file cut short, two screens in a file, huge numbers, and formulas 999 to 1,001 deep.
- A pipe, a folder, a file given twice, a name that isn't UTF-8, closed output, and odd `--when`s.
- `repeat 65535` in a grid takes nearly four minutes, which fits the square that README.md gives.
  600 channels in a `one_of`, each with its own button, take 2 s, or 28 s if those are `important`.
- NOTES.md calls `then` "the smallest change that hides the button". The program gives the smallest
  that hides it with no fallback in view, which is the useful answer.

## 2027-01-08, a second review, of commit 40cf3de

No new bug was found. The code hasn't changed since the review above, so its bug is still open.

### For the owner to decide

README.md allows each of these, but each could hurt a user. They're numbered on from those above.

5. **A selection can vanish after a clean report.** Here a viewer who isn't a member opens `shop`,
   goes offline, and presses right to `downloads`. When they're back online it's hidden, with no
   fallback. `check` finds 0 problems, since `shop` can't be opened while offline.

       screen s { condition online condition member fixed
         row r at 0,0 size 9x9 fallback play { button play button buy when online ok @open shop }
         dialog shop closed { row choices at 0,0 size 9x9 {
           button cancel ok @close
           button downloads when member or not online } } }

6. **A working fallback is called unreachable, so a sound layout fails.** Here a viewer opens `shop`
   and goes offline, and the highlight falls back to `retry`. `check` accepts that fallback as in
   view, and yet says "every combination hides or covers retry" and exits with 1.

       screen s { condition online
         row r at 0,0 size 9x9 fallback play { button play button buy when online ok @open shop }
         dialog shop closed {
           button pay at 0,0 size 9x9 when online fallback retry
           button retry at 0,0 size 9x9 when not online fallback pay } }

7. **A dialog that no key closes passes, if it starts among films.** A viewer who opens a film comes
   back to the same tile, so here they never get to `play`. The report is clean, by NOTES.md's rule
   9, since a layout can't tell a film from Pay or Quit.

       screen s { condition picking
         button play at 0,0 size 9x9
         dialog picker when picking back @stay {
           grid films at 0,0 size 9x9 columns 4 ok @leave { button film repeat 12 } } }

8. **`graph --when` pays for every combination, even when it names just one.** With one button, 26
   free conditions and `--when 'f0 and f1 and … and f25'`, it takes 40 s and 8 GB to print one
   table. With 24 it takes 9 s and 2 GB. No limit or warning stops a larger screen.

### What else was tried

- The parts of the report that the last review didn't compare, on 4,000 random layouts with up to
  six conditions, four dialogs and `repeat`. All agreed with a script that searched `graph`'s moves
  with a stack of openers. It checked that each route is the first of the shortest, each hidden
  target's line and reasons, the `when` and `reached` summaries, `then`, and that the buttons said
  to vanish are just the right ones. About 1,400 examples were pasted after `--when`.
- Those layouts gave the same report when moved to the edge of the pixel range, with CRLF and a
  comment on each line. They gave the same graphs with every word on a line of its own.
- Each refusal of `@close to` in the ticket, and closing to a repeated button, to an empty group, to
  a button named `to` and to one that's written below the dialog.
- A link, a loop of links, `-`, a file named `-h`, a NUL byte, and 999 nested `one_of`s. If `--when`
  is given twice, the last is used with no warning.
- Times. README.md's 250 buttons with 14 conditions take 29 s, as it says. A corridor of 20,000
  buttons takes 11 s, 3,000 traps 1 s, and 200 countries by 40 languages 3 s. Six other shapes of
  `require`, with 31 to 200 conditions, each take under a second.
