# Notes

## Rules that always hold

1. The highlight never lands on a button that I can't see.
2. The highlight never goes behind a dialog that is still open.
3. When two buttons are equally near, the same one wins every time.
4. Closing a dialog that I opened puts me back on the button that I opened it from, so a shared
   dialog is never a shortcut or an escape to another button.
5. The presses that I'm given really lead where the report says, from the button that it says they
   start on. No shorter way exists, through any dialogs, to a counted button or into a trap.
6. The button that `graph` shows for a closing key is the one that those presses go on from.
7. No key takes me from a reported trap to a button outside it, except into a dialog that it opens.
   None but OK takes me to another screen, from it or from those dialogs.
8. A button is called unreachable only if no presses lead to it. In a dialog that's left open, those
   are presses from that dialog's start.
9. Every combination of conditions that I allow is checked, and no other.
10. A clean report means that, from its start, no combination has an unreachable button, a trap or a
    broken budget. So I can't get stuck among buttons whose only way out is OK to another screen,
    unless their screen or dialog starts among them. It also means that a dialog that's left open
    has no trap, no unreachable button and no selection that can vanish.

## Other rules

These are the ones that neither SPEC.md nor README.md gives.

### Movement

- A key whose override has no available target does nothing. It doesn't fall back to geometry.
- If a `start` has no available target, the first button that's shown is used.
- A viewer may open a `closed` dialog as often as they like. Any other dialog stays closed once
  they've closed it.
- A key to `@leave` in an opened dialog counts for its opener even if that key is in a trap there.

### Changes of conditions

- Any conditions that aren't `fixed` may change at once, to any allowed combination.
- A button needs a fallback even if a dialog opens as it hides, but not if its own dialog closes. A
  `closed` dialog stays open through a change so long as its own `when` holds.
- `then` is the smallest change that hides the button with no fallback in view, from the finding's
  example.

### Reports

- A press count includes the presses that close dialogs, but not the OK that activates the button.
- Of equally short routes, the first in the order up, down, left, right, back, ok is given.
- Traps that have the same first button are one finding, whose presses and region are its example's.
- Buttons of one group that are unreachable in the same combinations are one finding. So are those
  that can vanish in the same combinations, if they'd have the same `then`. Their presses lead to
  the first that's named, not the nearest.
- A plain hidden target that's a button of another dialog is worded by the file's order: "behind the
  dialog" if that one is earlier, even if it's `closed`, and "in the closed dialog" if it's later.
- The reason for a `@close to` that isn't available is "hidden" if no button of NAME is shown, even
  if that's by its dialog's `when`. Otherwise it's "in the closed dialog", or "behind the dialog"
  that would come to the front. An override has a finding for each set of reasons.

### Refusals and exit codes

- A file whose `require` lines allow no combination is refused.
- `check` goes on past a file that it can't read, and exits with the highest code.
- If its output can't be written, the program says so and exits with 101, whatever it found. A
  closed pipe ends it quietly with 141.
