# Notes

## Open questions

- **Should the screen be checked behind a dialog that can't be closed?** We follow presses from each
  combination's start, so it isn't. But a viewer may close the dialog while it has a Skip button,
  and then the conditions change. If the screen only has a trap where Skip is hidden, they're stuck,
  and the report is clean. Checking there would catch that, but would also report screens that no
  viewer can get to.
- **Is `ok @leave` a way out?** We count any `@leave` as one. So a grid of films that each open with
  OK isn't a trap, even if no key leads back to the menu. Counting only `back @leave` would report
  it, and also any dialog whose only exit is a button such as Pay.
- **Is there an OK key?** The spec names four arrows and back, but a dialog that ignores back and
  has an Accept button would then always be a trap. So OK exists, and does nothing unless an
  override says so.
- **Does back always get a viewer out?** If it did, only a dialog could be a trap. So outside a
  dialog it does nothing unless an override says so.
- **What is a vanishing selection?** We take it to be a highlighted button that a change of
  conditions hides with no fallback in view, or a screen or dialog that has nothing to highlight.
- **Whose geometry?** Television platforms differ, and the spec names none. We use one rule of our
  own, so a team whose platform differs has to say so with overrides.

## Rules that always hold

1. The highlight never lands on a button that I can't see.
2. The highlight never goes behind a dialog that is still open.
3. When two buttons are equally near, the same one wins every time.
4. No shorter way to a button exists than the press count that I'm given.
5. Each trap comes with presses that really take me into it, and no key takes me out.
6. A button is called unreachable only if no presses lead to it.
7. Every combination of conditions that I allow is checked, and no other.
8. A clean report means that, from its start, no combination has an unreachable button, a trap or a
   broken budget.

## Other rules

- A key whose override has no available target does nothing. It doesn't fall back to geometry.
- A `start` with no available target is reported, and the first button that's shown is used.
- A press count includes the presses that close dialogs, but not the OK that activates the button.
- Of equally short routes, the first in the order up, down, left, right, back, ok is given.
- Conditions open dialogs, and keys don't. A dialog that the viewer has closed stays closed.
- While a dialog can't be closed, nothing behind it is reported for that combination.
- Traps that have the same first button are one finding, whose presses and region are its example's.
- Buttons of one group that are unreachable in the same combinations are one finding. So are those
  that can vanish in the same combinations, if they'd have the same `then`.
- The presses for buttons that vanish together lead to the first that's named, not the nearest.
- `then` is the smallest change that hides the button, from the finding's example.
- Any conditions that aren't `fixed` may change at once, to any allowed combination.
- A button needs a fallback even if a dialog opens as it hides, but not if its own dialog closes.
- A file whose `require` lines allow no combination is refused.
- `check` goes on past a file that it can't read, and exits with the highest code.
- If its output can't be written, the program says so and exits with 101, whatever it found. A
  closed pipe ends it quietly with 141.
