// Numbers the names in a layout as they appear, so that a target can name something further down.
import scan { Scanner }
import ./screen { Layer, Region }
import ./words { Word }

type Meaning = undeclared | layer(Size) | buttons(layer: Size)

type Entry {
  region: Size,
  meaning: Meaning = :undeclared,
  buttons: List<Size> = [],
  first_use: Size? = none,  // The offset of the first target that takes it for buttons.
}

// The name after an `@open` or a `@close to`, and the layer that it's written in.
data Mention { name: Word, layer: Size }

pub type Names {
  entries: Map<Text, Entry>,
  openings: List<Mention> = [],
  closings: List<Mention> = [],
}

pub fn Names.new() -> Names { Names { entries: Map() } }

fn Names.declare_as(edit self, input: Scanner, name: Word, meaning: Meaning) {
  edit entry = @entries.get_or_insert(name.text, Entry { region: @entries.size })
  if entry.meaning != :undeclared {
    fail input.error_at(name.offset, "the name {name.text} is used twice")
  }

  entry.meaning = meaning
}

pub fn Names.declare_layer(edit self, input: Scanner, name: Word, layer: Size) {
  @declare_as(input, name, :layer(layer))
}

pub fn Names.declare(edit self, input: Scanner, name: Word, layer: Size) {
  @declare_as(input, name, :buttons(layer))
}

// Says that a declared name stands for the buttons in `first..end`.
pub fn Names.assign(edit self, name: Str, first: Size, end: Size) {
  edit entry = @entries.get(name) else panic("a name is declared before it's assigned")
  for button in first..end { entry.buttons.push(button) }
}

// Returns the index that the name will have in `regions`.
pub fn Names.refer_to(edit self, name: Word) -> Size {
  edit entry = @entries.get_or_insert(name.text, Entry { region: @entries.size })
  if entry.first_use is none { entry.first_use = name.offset }
  entry.region
}

// The same, for the name after an `@open` that's written in `layer`.
pub fn Names.refer_to_dialog(edit self, name: Word, layer: Size) -> Size {
  @openings.push(Mention { name, layer })
  @entries.get_or_insert(name.text, Entry { region: @entries.size }).region
}

// The same, for the name after a `@close to` that's written in `layer`.
pub fn Names.refer_behind(edit self, name: Word, layer: Size) -> Size {
  @closings.push(Mention { name, layer })
  @refer_to(name)
}

// A layer can only open those after it, so no dialog is ever open twice.
pub fn Names.check_openings(self, input: Scanner, layers: [Layer]) {
  for opening in @openings {
    name = opening.name.text
    message = match @entries[name].meaning {
      :undeclared => "nothing is named {name}"
      :layer(dialog) if layers[dialog].starts_closed => {
        if dialog > opening.layer { continue }
        "a dialog can only open those written after it"
      }
      :layer(_) | :buttons(_) => "{name} isn't a `closed` dialog"
    }

    fail input.error_at(opening.name.offset, message)
  }
}

// A dialog can only close to what's behind it, and only if it has no opener to go back to.
// `regions` refuses the names that aren't of buttons.
pub fn Names.check_closings(self, input: Scanner, layers: [Layer]) {
  for closing in @closings {
    if layers[closing.layer].starts_closed {
      fail input.error_at(
        closing.name.offset,
        "a `closed` dialog always goes back to its opener, so it can't have `@close to`",
      )
    }

    name = closing.name.text
    if @entries[name].meaning is :buttons(layer) and layer >= closing.layer {
      fail input.error_at(closing.name.offset, "{name} isn't on the screen or in an earlier dialog")
    }
  }
}

// Fails if a target, other than an `@open`, names anything but buttons.
pub fn Names.regions(self, input: Scanner) -> List<Region> {
  for name, entry in @entries {
    offset = entry.first_use else continue
    match entry.meaning {
      :undeclared => fail input.error_at(offset, "nothing is named {name}")
      :layer(_) => fail input.error_at(offset, "{name} isn't a button, a row, a column or a grid")
      :buttons(_) => {}
    }
  }

  @entries.map((name, entry) => {
    layer = if entry.meaning is :layer(index) { some(index) } else { none }
    Region { name, buttons: entry.buttons, layer }
  })
}
