# Notes

## Open questions

- **Is there an OK key?** The spec names four arrows and back, but a dialog that ignores back and
  has an Accept button would then always be a trap. So OK exists, and does nothing unless an
  override says so.
- **Does back always get a viewer out?** If it did, only a dialog could be a trap. So outside a
  dialog it does nothing unless an override says so.
- **What is a vanishing selection?** We take it to be a highlighted button that a change of
  conditions hides with no fallback in view, or a screen or dialog that has nothing to highlight.
- **Whose geometry?** Television platforms differ, and the spec names none. We use one rule of our
  own, so a team whose platform differs has to say so with overrides.

## Rules that always hold

1. The highlight never lands on a button that I can't see.
2. The highlight never goes behind a dialog that is still open.
3. When two buttons are equally near, the same one wins every time.
4. No shorter way to a button exists than the press count that I'm given.
5. Each trap comes with presses that really take me into it, and no key takes me out.
6. A button is called unreachable only if no presses lead to it.
7. Every combination of conditions that I allow is checked, and no other.
