# reachable

`reachable` checks that a television screen can be used with a remote control. You describe the
screen's buttons in a layout file, and it works out where each key leads. It reports the buttons
that a viewer can't get to and the places where they'd be stuck, and it counts the presses to the
buttons that matter.

## A first check

This layout, examples/films.tv, has a menu above a row of films. It has a mistake: `up @stay` stops
the up key from going back to the menu.

    screen films {
      row menu at 60,40 size 200x60 gap 20 {
        button search
        button settings important
      }
      row posters at 60,200 size 300x170 gap 20 up @stay {
        button film repeat 3
      }
    }

Build the program in the project's folder, which takes about a minute:

    stet release -o out/reachable

Then check the layout:

    out/reachable check examples/films.tv

It prints this report:

    examples/films.tv:7: trap: the region around film1 has no exit
      presses: down, starting on search
      region: film1, film2, film3
    examples/films.tv:4: press count: settings takes 1 press
      presses: right, starting on search
    examples/films.tv: 1 problem in 5 buttons and 1 combination

A viewer who presses down gets among the films, and can't get out again. Remove `up @stay`, and the
layout passes. The press count is there because `settings` is `important`, and isn't a problem.

Much of a report is [proved](#whats-proved-and-whats-only-tested) to be right, and the rest is
tested. A clean report doesn't rule out every way to get stuck, so read the [limits](#limits) too.

## Reading a report

`check` takes one or more files. It exits with 0 if there are no problems, 1 if there are some, and
2 if a file can't be read or understood. There are five kinds of problem.

| Finding | Meaning |
|-|-|
| unreachable | No presses lead to a button that's in view, or it's hidden or covered in every combination. |
| trap | A viewer can get into these buttons, and has no [way out](#what-counts-as-a-way-out) of them. The region that holds the screen's own start isn't a trap. |
| hidden target | Every target of an override or a `start` is hidden, behind the dialog, or in a closed one. |
| vanishing selection | A change of conditions can hide the highlighted button with no `fallback` in view, or a screen or dialog has no button to highlight. |
| too far | An important button takes more presses than its `within` allows. |

A layout may have conditions, such as whether the viewer is signed in, and every allowed combination
of them is checked. A finding then has a `when` line, which says where it occurs, and often an
`example` of such a combination. examples/home.tv has conditions and a problem of every kind, and
examples/player.tv has no problems.

## Seeing where each key leads

`graph` prints a table for each combination, with each button's press count and where each key
leads.

    out/reachable graph examples/films.tv

It prints this table:

    films starts on search
    button    presses  up  down   left    right     back  ok
    search    0        .   film1  .       settings  .     .
    settings  1        .   film2  search  film3     .     .
    film1     1        .   .      .       film2     .     .
    film2     2        .   .      film1   film3     .     .
    film3     2        .   .      film2   .         .     .

In a table, `.` is a key that does nothing, `!` is an override with no available target, and `-` is
a button that can't be reached. `@open:BUTTON` opens a dialog on that button, `@close:BUTTON` closes
one to that button, and `@close:(opener)` goes back to whichever opened it.

To see the graph behind a finding, paste its `example` after `--when`, which takes any formula:

    out/reachable graph examples/player.tv --when 'idle and not in_intro'

## Describing a screen

A file holds one screen. Line breaks don't matter, and `#` begins a comment. A name is made of
ASCII letters, digits, `_` and `-`.

    screen home start resume or play back menu {
      condition signed_in fixed    # can't change while the screen is showing
      condition watching
      condition quitting
      require watching implies signed_in

      row menu at 60,40 size 200x60 gap 20 {
        button search important within 3
        button profile when signed_in
      }
      row hero at 60,300 size 200x80 gap 20 up profile or search {
        button resume when watching fallback play
        button play
      }
      grid films at 60,500 size 300x170 gap 20 columns 4 { button film repeat 12 }

      dialog quit when quitting {
        button yes at 650,500 size 300x80 ok @leave
        button no at 970,500 size 300x80 ok @close
      }
    }

| Option | Goes on | Meaning |
|-|-|-|
| `at X,Y` | a group, or a button outside one | The top left corner, in pixels. |
| `size WxH` | a group or a button | The size of each button. |
| `gap N`, `columns N` | a group, a grid | The space between buttons, and how many go on a line. |
| `when FORMULA` | all but the screen | When it's shown. A group closes up around a hidden button. |
| `closed` | a dialog | It starts closed, and [a key opens it](#dialogs-that-a-key-opens). |
| `repeat N` | a button in a group | Makes `film1` to `filmN`. |
| `important`, `important within N` | a button | Counts the presses that highlight it. |
| `start A or B` | the screen or a dialog | Where the highlight begins. Otherwise it's the first button shown. |
| `fallback A or B` | anything | Where the highlight goes if its button is hidden. Buttons inherit these. |
| `KEY A or B` | anything | An override for `up`, `down`, `left`, `right`, `back` or `ok`. |

A group is a `row`, a `column` or a `grid`. Formulas use conditions that are declared above them,
with `not`, `and`, `or`, `implies`, `one_of(a, b, c)` and parentheses.

Of several targets, the first that's available is used, and a group stands for its first button
that's shown. An override's last target may be `@nearest` (go by geometry), `@stay`, `@close` (the
dialog) or `@leave` (for another screen). `@open NAME` and `@close to NAME` may come anywhere in its
list.

### Closing a dialog to a button

    button show_me ok @close to subtitles or @close

`@close to NAME` closes the dialog and highlights NAME, in one press. It changes no condition and no
start. NAME is a button or a group, of the screen or of an earlier dialog. It isn't available if
it's hidden, if it's in a `closed` dialog, or if another open dialog would still cover it. Then the
next target is tried, and if there's none, the dialog stays open and a hidden target is reported.

A `closed` dialog always goes back to its opener, so a file that has `@close to` on or within one is
refused.

### Dialogs that a key opens

    button buy at 60,300 size 200x80 ok @open sign_in or @leave
    dialog sign_in closed when not signed_in { button code at 700,400 size 300x80 }

`@open` names a `closed` dialog, and is available if that dialog's `when` holds and it shows a
button. The screen can open any `closed` dialog, and a dialog only those written after it.

Opening takes one press, which counts, and always begins on the dialog's start. Closing it goes back
to the button that opened it, so many buttons can share one. It's checked in each combination where
the viewer can open it, or where it's left open, and its buttons are reported if they never can.
`graph` lists it wherever its `when` holds.

### Dialogs that are left open

A viewer may open the shop while online, and then go offline, where nothing would open it. A
`closed` dialog is *left open* in a combination if it shows a button there, no presses from that
combination's start open it, and it can be opened in some combination with the same `fixed`
conditions. Being opened from a dialog that's left open counts too.

There it's checked as if it had just been opened, for unreachable buttons, traps, hidden targets and
vanishing selections. Closing it is a way out, and isn't followed further. Press counts, budgets and
`graph` take no account of it. So the count of a button that can only be reached there says "is
never reached", which isn't a problem.

A `closed` dialog is left open, and is checked, even where a dialog that can't be closed is in the
way of its opener. Nothing else behind that dialog is checked.

In examples/stuck.tv, the only button that closes the shop is hidden offline:

    screen store {
      condition online
      row hero at 0,0 size 100x50 gap 10 {
        button play
        button buy when online fallback play ok @open shop
      }
      dialog shop closed back @stay {
        button info at 0,200 size 100x50
        button cancel at 110,200 size 100x50 when online fallback info ok @close
      }
    }

So `out/reachable check examples/stuck.tv` prints this report:

    examples/stuck.tv:8: trap: the region around info has no exit
      when: not online (1 of 2 combinations)
      example: not online
      left open: shop
      presses: none, since the highlight starts on info
      region: info
    examples/stuck.tv: 1 problem in 4 buttons and 2 combinations

A finding's `when` includes these combinations. Its example is the first in which its dialog isn't
left open. If there's none, it's the first of all, the finding says `left open`, and its presses are
the fewest from that dialog's start.

## How the highlight moves

An arrow considers the buttons of the same dialog, or of the screen, that are wholly beyond the
highlighted one's edge, and no farther to the side than they are ahead. It prefers, in order: one
that's in line with it, the smallest gap ahead plus aside, the best centered, the topmost, the
leftmost, and the first in the file.

A button's override always applies. A group's applies when the key wouldn't move within the group,
and a screen's or dialog's when geometry finds nothing. Without an override, OK does nothing, and
back only closes a dialog. Write `back @leave` if leaving the screen should count as a way out. A
later dialog is in front of an earlier one, and closing it goes to the start of what's open behind
it, unless a key opened it or `@close to` names a button.

## What counts as a way out

A region is a set of buttons, of the screen or of one dialog, that all lead to each other. A key
that moves to a button outside it is a way out. So is closing a dialog by any key, and `@leave` on
back or an arrow.

OK that leads to `@leave` mostly isn't, since a viewer who opens a film comes back to the same tile.
It only counts for the region that holds the start of its own dialog, in that combination. So a
dialog that starts among buttons such as Pay or Quit passes. `graph` shows `@leave` either way.

Opening a dialog is no way out, since the viewer comes back. But if presses in it, or in those that
it opens, can reach a key that leads to `@leave`, the opening button counts as having that key.

## Limits

### What a clean report can miss

The checks follow presses from a start, while the conditions stay the same. So **a viewer can still
get stuck after a clean report, if the conditions change.**

- A viewer who closed a dialog before a change can be trapped behind it. While a dialog can't be
  closed, nothing behind it is checked, except for a dialog that's left open.
- A layout can't say when a change will come, so a dialog that's left open is checked from its
  start. A viewer isn't followed from wherever a change really leaves the highlight, or once they've
  closed that dialog.

Two more mistakes can pass even if nothing changes.

- A budget passes in a combination where nothing opens its button's dialog, since a budget only
  applies where the button has a route. The press count's `reached` line says where that is.
- A dialog that no key closes passes if it starts among tiles whose OK leaves. A layout can't tell a
  film, which the viewer comes back from, from Pay or Quit.

### Time and memory

The time taken grows with the number of combinations times the square of the number of buttons. 250
buttons take about 2 seconds with 10 free conditions, and 30 with 14. Each free condition doubles
the time and the memory for combinations, so use `require` to rule out those that can't happen. A
combination in which a dialog is left open takes three to five times as long.

Conditions that others decide cost little, in whatever order they're declared. A table of 200
features, with a `require` line for each kind of viewer, takes a few hundredths of a second for 32
kinds. Its time grows with the square of each: 256 kinds take about a second, and 2,000 features for
four kinds a quarter of one. What can still take minutes or more is a tangle, where many `require`
lines each tie a few conditions together and no small set decides the rest, however little it
allows.

`graph --when` takes time and memory for every allowed combination, even if it names just one. With
24 free conditions, that's about 8 seconds and 2 GB.

### Files and options

- Formulas may nest 1,000 deep. Pixels go up to 2,147,483,647, and counts to 65,535.
- If `--when` is given twice, the last is used, with no warning.

## What's proved, and what's only tested

In short, it's proved that the unreachable buttons, traps and broken budgets in a report are real,
that none is missed within the [limits](#limits), and that press counts are the shortest. Hidden
targets and vanishing selections are only tested. So are reading a layout, following its overrides
and wording the report, which the proofs take on trust.

The proofs hold for every screen, once it has been read, and for every run that finishes.

### Proved of a run

- `check` looks at each combination that the screen allows, once, and at no other. `one_of` holds
  when exactly one of its choices does.
- A file only passes if nothing was found.
- An exit code of 0, 1 or 2 means that nothing printed to standard output was lost.

### Proved of the highlight

- It never starts on or moves to a hidden button.
- It only gets behind a dialog by closing it, and then never passes another that's open.
- It starts somewhere if a button is in front. Closing a dialog only loses it if the screen or
  dialog that comes to the front shows no button.
- Where no override applies, back closes a dialog, OK does nothing, and an arrow goes to the button
  that [geometry prefers](#how-the-highlight-moves). An arrow only stays if it has none to consider.
- A tie has one winner. Two buttons only rank equally if their top left corners coincide, and then
  the first wins.
- It comes into a screen or dialog on its start, unless it's going back to an opener or the key has
  a `@close to`. That key may land on the first shown button of the name that it gives.
- `@close to NAME` is available just when closing the one dialog uncovers NAME's first shown button.
- It only gets into a `closed` dialog by a key that opens it. Closing that dialog goes back to the
  button that opened it, whatever was pressed in between.

Two rules that those rely on are checked each time they're used: that `@open` names a later `closed`
dialog, and that `@close to` isn't in one.

### Proved of the findings and counts

These hold in every combination, given the moves that were worked out for it. The presses may open
and close any dialogs, to any depth. They're from the combination's start, except that problems in a
dialog that's left open go by presses from that dialog's start. The dialogs that are taken to be
left open are just those that [the rule](#dialogs-that-are-left-open) gives.

**What's reported is real.**

- No presses lead to a button that's called unreachable, in any combination that its finding lists.
- If "every combination hides or covers" a button, no presses lead to it in any combination, and no
  dialog that's left open shows it.
- A trap has no [way out](#what-counts-as-a-way-out), and doesn't hold the screen's own start. Its
  presses are a shortest way into it, in its example.
- Whatever is pressed in a trap, the only buttons that are highlighted are its own, and those of
  dialogs opened from it.
- If a finding gives presses that close a dialog and leave nothing to highlight, they really do, and
  no fewer can.

**No unreachable button or trap is missed.**

- A button that's shown and has no route is reported in each combination where a viewer can get to
  another button of its screen or dialog, or where its dialog is left open.
- A button that has no route in any combination, even in a dialog that's left open, is reported.
- If a viewer can get among buttons that have no way out and don't include the screen's start, a
  trap is reported around one of them, in that combination. That goes for the buttons of a dialog
  that's left open too.

So after a clean report, a dialog that's left open has no trap and no unreachable button. And from a
combination's start, a viewer can't get stuck among buttons whose only way out is OK to another
screen, unless their screen or dialog starts among them.

**The counts are exact.**

- Every important button is counted. Its range goes from its shortest route in the best combination
  to its shortest in the worst, and the presses shown are that worst case's route.
- A button is "too far" in just the combinations where its shortest route is over its budget.
- The range and the budget both leave out the combinations where the button has no route.

### Only tested

The proofs stop at the findings and counts, before they're put into words. They don't cover these:

- Reading the command line and the file, and placing the buttons.
- What an override does where it applies. That includes which of its targets is tried, which dialog
  it opens, and that a `@close to` goes to its button once that's available.
- Which button a screen or dialog starts on.
- Hidden targets with their reasons, and vanishing selections with their presses, including that
  none is missed, even in a dialog that's left open.
- That a trap's region leaves out the buttons on the way to it, and lies in one screen or dialog.
- Which of two equally short routes is given, and which buttons share a finding.
- Which combination is a finding's example, and that just the right findings say `left open`.
- The `when` summaries, and the words that are printed.
- That `graph` prints the moves that the counts and findings were worked out from, and which
  combinations `--when` chooses.
- How long it takes.

The tests use examples, and compare the whole of `check`'s report with a separate, plain model's on
random layouts. Those have every kind of group, buttons of many sizes and up to four dialogs, but
only three conditions, and no `repeat`. The model tries every stack of opened dialogs. It borrows
the `when` summaries, which are tested by themselves.

To run the proofs, use `stet prove --thorough`. To run the tests, use
`stet test --thorough --scripts`.
