# Notes

## Open questions

- Is a `closed` dialog left open where a dialog that can't be closed is in the way of its opener?
  Its ticket's definition says so, but the ticket also says that checking behind such a dialog
  doesn't change. The definition is followed, for rule 12's sake: that `closed` dialog is checked
  there, wherever it's written. The screen and the other dialogs behind are still not.

## Rules that always hold

1. The highlight never lands on a button that I can't see.
2. The highlight never goes behind a dialog that is still open.
3. When two buttons are equally near, the same one wins every time.
4. No shorter way to a button exists than the press count that I'm given, through any dialogs, and
   the presses shown really take me there.
5. Each trap comes with the fewest presses that really take me into it. No key takes me from it to a
   button outside it, except into a dialog that it opens. None but OK takes me to another screen,
   from it or from those dialogs.
6. A button is called unreachable only if no presses lead to it. In a dialog that's left open, those
   are presses from that dialog's start.
7. Every combination of conditions that I allow is checked, and no other.
8. A clean report means that, from its start, no combination has an unreachable button, a trap or a
   broken budget.
9. A clean report means that, from each combination's start, I can't get stuck among buttons whose
   only way out is OK to another screen, unless their screen or dialog starts among them.
10. Closing a dialog that I opened puts me back on the button that I opened it from, so a shared
    dialog is never a shortcut or an escape to another button.
11. The button that `graph` shows for a closing key is the one that the counts and the findings'
    presses go on from.
12. After a clean report, a dialog that's left open has no trap, no unreachable button and no
    selection that can vanish.
13. A finding's presses really lead where it says, from the button that it says they start on.

## Other rules

- A key whose override has no available target does nothing. It doesn't fall back to geometry.
- A `start` with no available target is reported, and the first button that's shown is used.
- A press count includes the presses that open and close dialogs, but not the OK that activates the
  button.
- Of equally short routes, the first in the order up, down, left, right, back, ok is given.
- Only keys open a `closed` dialog, as often as the viewer likes. Conditions open the others, and
  one of those that the viewer has closed stays closed.
- A `closed` dialog is only checked in the combinations where the viewer can open it, or where it's
  left open.
- An important button that can only be reached in a dialog that's left open "is never reached" in
  its press count, which isn't a problem.
- A button counts as having each key to `@leave` that presses can reach in the dialogs it opens,
  even if that key is in a trap there.
- A plain hidden target that's a button of another dialog is worded by the file's order: "behind the
  dialog" if that one is earlier, even if it's `closed`, and "in the closed dialog" if it's later.
- `@close to NAME` closes only its own dialog, so by rule 2 NAME isn't available while another open
  dialog covers it. Nor does it open a `closed` dialog that NAME is in.
- The reason for a `@close to` that isn't available is "hidden" if no button of NAME is shown, even
  if that's by its dialog's `when`. Otherwise it's "in the closed dialog", or "behind the dialog"
  that would come to the front. An override has a finding for each set of reasons.
- While a dialog can't be closed, nothing behind it is reported for that combination, except in a
  dialog that's left open.
- OK that leads to `@leave` is a way out only for the region that holds the start of its own dialog,
  in that combination. A region's buttons all lead to each other, so a Pay button that has no way
  back to the dialog's start is a trap.
- Traps that have the same first button are one finding, whose presses and region are its example's.
- Buttons of one group that are unreachable in the same combinations are one finding. So are those
  that can vanish in the same combinations, if they'd have the same `then`.
- The presses for buttons that vanish together lead to the first that's named, not the nearest.
- `then` is the smallest change that hides the button with no fallback in view, from the finding's
  example.
- Any conditions that aren't `fixed` may change at once, to any allowed combination.
- A button needs a fallback even if a dialog opens as it hides, but not if its own dialog closes. A
  `closed` dialog stays open through a change so long as its own `when` holds.
- A file whose `require` lines allow no combination is refused.
- `check` goes on past a file that it can't read, and exits with the highest code.
- If its output can't be written, the program says so and exits with 101, whatever it found. A
  closed pipe ends it quietly with 141.
