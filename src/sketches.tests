// Random layouts, on so coarse a lattice that ties and overlaps are common.
import random { Rng }

pub const keys: List<Text> = ["up", "down", "left", "right", "back", "ok"]

// A layer, a group or a button. Groups and buttons have a parent, which comes before them.
pub data Part {
  name: Text,
  parent: Size?,
  when: (Size, Bool)? = none,
  overrides: Map<Text, List<Text>> = Map(),
  start: List<Text> = [],
  fallback: List<Text> = [],
  x: Int = 0,
  y: Int = 0,
  columns: Int = 1,
  gap: Int = 0,
}

// There are three conditions, c0 to c2, and c0 is fixed. Every button is 10 by 10, and important.
pub data Sketch { parts: List<Part>, is_exclusive: Bool }

pub const budget = 2

pub fn Part.is_button(self) -> Bool { @name.starts_with("b") }

fn random_names(edit rng: Rng, names: [Text]) -> List<Text> {
  List.filled_by(1 + rng.below(2), _ => names[rng.below(names.size)])
}

pub fn Sketch.new(seed: u64) -> Sketch {
  var rng = random.new(seed), parts = List<Part>()
  for _ in 0..=rng.below(3) {
    layer = parts.size
    parts.push(Part { name: "layer{layer}", parent: none })
    for _ in 0..=rng.below(if layer == 0 { 5 } else { 2 }) {
      group = parts.size
      (x, y) = (5 * rng.below(9), 5 * rng.below(9))
      (columns, gap) = (1 + rng.below(3), 10 * rng.below(2))
      parts.push(Part { name: "g{group}", parent: layer, x, y, columns, gap })
      for _ in 0..=rng.below(4) { parts.push(Part { name: "b{parts.size}", parent: group }) }
    }
  }

  names = parts.filter(part => part.parent is not none).map(part => part.name)
  var specials: List<Text> = ["@stay", "@nearest", "@leave"]
  for index in 0..parts.size {
    edit part = parts[index]
    if part.parent is none and index > 0 { specials.push("@close") }
    if index > 0 and rng.below(if part.parent is none { 1 } else { 3 }) == 0 {
      part.when = (rng.below(3), rng.below(2) == 0)
    }

    if part.parent is none and rng.below(2) == 0 { part.start = random_names(edit rng, names) }
    if rng.below(4) == 0 { part.fallback = random_names(edit rng, names) }
    for key in keys {
      special = specials[rng.below(specials.size)]
      match rng.below(30) {
        0 => part.overrides[key] = [special]
        1 => part.overrides[key] = random_names(edit rng, names) + [special]
        2 | 3 => part.overrides[key] = random_names(edit rng, names)
        else => {}
      }
    }
  }

  Sketch { parts, is_exclusive: rng.below(3) == 0 }
}

fn Part.options(self) -> Text {
  var text = ""
  if @when is some((condition, is_on)) {
    text += " when {if is_on { "" } else { "not " }}c{condition}"
  }

  if not @start.is_empty() { text += " start {@start.join(" or ")}" }
  if not @fallback.is_empty() { text += " fallback {@fallback.join(" or ")}" }
  for key, targets in @overrides { text += " {key} {targets.join(" or ")}" }
  text
}

// Part number n is on line n + 1.
pub fn Sketch.text(self, index: Size = 0) -> Text {
  var body = ""
  for child, other in @parts {
    if child > 0 and (other.parent else 0) == index { body += "\n{@text(child)}" }
  }

  part = @parts[index]
  head = "{part.name}{part.options()}"
  if part.is_button() { return "button {head} important within {budget}" }
  if part.parent is not none {
    return "grid {head} at {part.x},{part.y} size 10x10 gap {part.gap} columns {part.columns} \{{body} }"
  }

  if index > 0 { return "dialog {head} \{{body} }" }

  rule = if @is_exclusive { "require one_of(c1, c2)" } else { "" }
  "screen {head} \{ condition c0 fixed condition c1 condition c2 {rule}{body} }"
}
