// Random layouts, on so coarse a lattice that ties and overlaps are common.
import random { Rng }
import ./settings { write_all_of }

pub const keys: List<Text> = ["up", "down", "left", "right", "back", "ok"]

// A button that stands by itself has a parent of the kind `lone`, which isn't written out.
pub type Kind = screen | dialog | row | column | grid | lone | button

// A condition, and whether it has to be on.
pub type Literal = (Size, Bool)

// A layer, a group or a button. Groups and buttons have a parent, which comes before them.
pub data Part {
  kind: Kind,
  name: Text,
  parent: Size?,
  when: List<List<Literal>> = [],  // If there are any lists, all of one of them have to hold.
  overrides: Map<Text, List<Text>> = Map(),
  start: List<Text> = [],
  fallback: List<Text> = [],
  x: Int = 0,
  y: Int = 0,
  size: (Int, Int)? = none,
  columns: Int = 1,
  gap: Int = 0,
  budget: Int? = none,
  is_closed: Bool = false,
}

pub table Requirement | text: Str {
  free                | ""
  exclusive           | "require one_of(c1, c2)"
  one_of_three        | "require one_of(c0, c1, c2)"
  dependent           | "require c1 implies c0 require not (c1 and c2)"
}

// There are three conditions, c0 to c2. Every button is important.
pub data Sketch { parts: List<Part>, is_fixed: List<Bool>, requirement: Requirement }

pub fn Part.is_button(self) -> Bool { @kind == :button }

fn random_names(edit rng: Rng, names: [Text]) -> List<Text> {
  List.filled_by(1 + rng.below(2), _ => names[rng.below(names.size)])
}

fn random_size(edit rng: Rng) -> (Int, Int) { (5 + 5 * rng.below(4), 5 + 5 * rng.below(4)) }

fn random_formula(edit rng: Rng) -> List<List<Literal>> {
  var literals = List<Literal>()
  for _ in 0..3 { literals.push((rng.below(3), rng.below(2) == 0)) }
  match rng.below(6) {
    0 => [[literals[0], literals[1]]]
    1 => [[literals[0]], [literals[1]]]
    2 => [[literals[0]], [literals[1], literals[2]]]
    else => [[literals[0]]]
  }
}

// Ties are commonest among buttons of one size, so a uniform layout has no other.
fn add_group(edit parts: List<Part>, edit rng: Rng, layer: Size, is_uniform: Bool) {
  group = parts.size
  kind = [Kind.row, :column, :grid, :grid, :lone][rng.below(5)]
  (x, y) = (5 * rng.below(9) - 10, 5 * rng.below(9) - 10)
  (columns, gap) = (1 + rng.below(3), 5 * rng.below(3))
  shared = if is_uniform { (10, 10) } else { random_size(edit rng) }
  parts.push(Part { kind, name: "g{group}", parent: layer, x, y, size: shared, columns, gap })

  for _ in 0..=rng.below(if kind == :lone { 1 } else { 4 }) {
    var button = Part { kind: :button, name: "b{parts.size}", parent: group }
    if kind == :lone { button.size = shared }
    if not is_uniform and rng.below(3) == 0 { button.size = random_size(edit rng) }
    if rng.below(4) > 0 { button.budget = rng.below(5) }
    parts.push(button)
  }
}

// Where another target could go, which is before any that's always available.
fn random_place(edit rng: Rng, targets: [Text]) -> Int {
  is_ended = targets.any(target => target is "@stay" | "@nearest" | "@leave" | "@close")
  rng.below(if is_ended { targets.size } else { targets.size + 1 })
}

// Makes most of the dialogs closed, and has keys open them. Ways to another screen are thinned out,
// or nearly every opener would have one.
fn add_openers(edit parts: List<Part>, edit rng: Rng) {
  var later = List<Text>()
  for edit part in parts {
    if part.kind != :dialog or rng.below(4) == 0 { continue }

    part.is_closed = true
    later.push(part.name)
    if rng.below(2) == 0 { part.when = [] }
  }

  for edit part in parts {
    later.retain(name => name != part.name)
    if part.kind == :dialog and rng.below(3) == 0 { part.overrides["back"] = ["@stay"] }
    if rng.below(2) == 0 {
      part.overrides.retain((_, targets) => not targets.has("@leave"))
    }

    if part.kind == :lone or later.is_empty() { continue }

    while rng.below(5) < 2 {
      edit targets = part.overrides.get_or_insert(keys[min(rng.below(9), 5)], [])
      targets.insert(random_place(edit rng, targets), "@open {later[rng.below(later.size)]}")
    }
  }
}

// Has keys in the dialogs close them to the groups and buttons that are written before. That's
// refused in a `closed` dialog.
fn add_closers(edit parts: List<Part>, edit rng: Rng) {
  var earlier = List<Text>(), own = List<Text>(), is_in_closed = false
  for edit part in parts {
    if part.kind == :dialog {
      earlier.append(replace(edit own, []))
      is_in_closed = part.is_closed
    }

    if part.kind is not :screen | :dialog | :lone { own.push(part.name) }
    if part.kind == :lone or earlier.is_empty() or is_in_closed { continue }

    while rng.below(3) == 0 {
      edit targets = part.overrides.get_or_insert(keys[min(rng.below(8), 5)], [])
      name = earlier[rng.below(earlier.size)]
      targets.insert(random_place(edit rng, targets), "@close to {name}")
    }
  }
}

pub fn Sketch.new(seed: u64, has_openers: Bool = false, has_closers: Bool = false) -> Sketch {
  var rng = random.new(seed), parts = List<Part>()
  is_uniform = rng.below(3) == 0
  dialogs = if has_openers or has_closers { 1 + rng.below(4) } else { rng.below(3) }
  for _ in 0..=dialogs {
    layer = parts.size
    kind: Kind = if layer == 0 { :screen } else { :dialog }
    parts.push(Part { kind, name: "layer{layer}", parent: none })
    for _ in 0..=rng.below(if layer == 0 { 5 } else { 2 }) {
      add_group(edit parts, edit rng, layer, is_uniform)
    }
  }

  names = parts.filter(part => part.kind is not :screen | :dialog | :lone).map(part => part.name)
  var specials: List<Text> = ["@stay", "@nearest", "@leave"]
  for edit part in parts {
    if part.kind == :lone { continue }
    if part.kind == :dialog { specials.push("@close") }
    if part.kind == :dialog or (part.kind != :screen and rng.below(3) == 0) {
      part.when = random_formula(edit rng)
    }

    if part.parent is none and rng.below(2) == 0 { part.start = random_names(edit rng, names) }
    if rng.below(4) == 0 { part.fallback = random_names(edit rng, names) }
    for key in keys {
      special = specials[rng.below(specials.size)]
      match rng.below(30) {
        0 => part.overrides[key] = [special]
        1 => part.overrides[key] = random_names(edit rng, names) + [special]
        2 | 3 => part.overrides[key] = random_names(edit rng, names)
        else => {}
      }
    }

    // OK often opens another screen, and that only matters where it's hard to get back.
    if not part.overrides.has("ok") and rng.below(5) == 0 {
      part.overrides["ok"] = ["@leave"]
      _ = part.overrides.get_or_insert(keys[rng.below(4)], ["@stay"])
    }

    if part.kind == :dialog and rng.below(3) == 0 {
      part.overrides["back"] = ["@stay"]
      if rng.below(3) > 0 { part.overrides["ok"] = ["@close"] }
    }
  }

  if has_openers { add_openers(edit parts, edit rng) }
  if has_closers { add_closers(edit parts, edit rng) }

  is_fixed = List.filled_by(3, _ => rng.below(3) == 0)
  Sketch { parts, is_fixed, requirement: Requirement.all[max(rng.below(6) - 2, 0)] }
}

// Has each `closed` dialog opened by one button that comes and goes, often in the dialog before. So
// they're often left open, and some can only be opened from others that are.
pub fn Sketch.with_passing_openers(self, seed: u64) -> Sketch {
  var rng = random.new(seed), parts = copy @parts, openers = List<Size>()
  for edit part in parts {
    part.overrides.retain((_, targets) => not targets.any(target => target.starts_with("@open")))
  }

  for index, part in @parts {
    if part.is_button() { openers.push(index) }
    if not part.is_closed { continue }

    edit opener = parts[openers[rng.below(openers.size)]]
    opener.overrides[keys[rng.below(keys.size)]] = ["@open {part.name}"]
    opener.when = random_formula(edit rng)
    if rng.below(4) > 0 { parts[index].when = [] }
    if rng.below(4) > 0 { openers.clear() }
  }

  Sketch { ..self, parts }
}

fn Part.options(self) -> Text {
  var text = ""
  if not @when.is_empty() {
    choices = @when.map(all => write_all_of(all.map(((number, is_on)) => ("c{number}", is_on))))
    text += " when {choices.join(" or ")}"
  }

  if @is_closed { text += " closed" }
  if @size is some((width, height)) { text += " size {width}x{height}" }
  if not @start.is_empty() { text += " start {@start.join(" or ")}" }
  if not @fallback.is_empty() { text += " fallback {@fallback.join(" or ")}" }
  for key, targets in @overrides { text += " {key} {targets.join(" or ")}" }
  if @is_button() { text += " important" }
  if @budget is some(presses) { text += " within {presses}" }
  text
}

fn Sketch.declarations(self) -> Text {
  conditions = List.filled_by(3, n => "condition c{n}{if @is_fixed[n] { " fixed" } else { "" }}")
  "{conditions.join(" ")} {@requirement.text}"
}

// Part number n is on line n + 1.
pub fn Sketch.text(self, index: Size = 0) -> Text {
  var body = ""
  for child, other in @parts {
    if child > 0 and (other.parent else 0) == index { body += "\n{@text(child)}" }
  }

  part = @parts[index]
  head = "{part.kind} {part.name}{part.options()}"
  place = "at {part.x},{part.y}"
  match part.kind {
    :screen => "{head} \{ {@declarations()}{body} }"
    :dialog => "{head} \{{body} }"
    :row | :column => "{head} {place} gap {part.gap} \{{body} }"
    :grid => "{head} {place} gap {part.gap} columns {part.columns} \{{body} }"
    :lone => "{body} {place}"
    :button => head
  }
}
