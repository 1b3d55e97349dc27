// Numbers the names in a layout as they appear, so that a target can name something further down.
import scan { Scanner }
import ./screen { Region }
import ./words { Word }

type Meaning = undeclared | layer | buttons

type Entry {
  region: Size,
  meaning: Meaning = :undeclared,
  buttons: List<Size> = [],
  first_use: Size? = none,  // The offset of the first target that names it.
}

pub type Names { entries: Map<Text, Entry> }

pub fn Names.new() -> Names { Names { entries: Map() } }

fn Names.declare_as(edit self, input: Scanner, name: Word, meaning: Meaning) {
  edit entry = @entries.get_or_insert(name.text, Entry { region: @entries.size })
  if entry.meaning != :undeclared {
    fail input.error_at(name.offset, "the name {name.text} is used twice")
  }

  entry.meaning = meaning
}

pub fn Names.declare_layer(edit self, input: Scanner, name: Word) {
  @declare_as(input, name, :layer)
}

pub fn Names.declare(edit self, input: Scanner, name: Word) { @declare_as(input, name, :buttons) }

// Says that a declared name stands for the buttons in `first..end`.
pub fn Names.assign(edit self, name: Str, first: Size, end: Size) {
  edit entry = @entries.get(name) else panic("a name is declared before it's assigned")
  for button in first..end { entry.buttons.push(button) }
}

// Returns the index that the name will have in `regions`.
pub fn Names.refer_to(edit self, name: Word) -> Size {
  edit entry = @entries.get_or_insert(name.text, Entry { region: @entries.size })
  if entry.first_use is none { entry.first_use = name.offset }
  entry.region
}

// Fails if a target names anything but buttons.
pub fn Names.regions(self, input: Scanner) -> List<Region> {
  for name, entry in @entries {
    offset = entry.first_use else continue
    match entry.meaning {
      :undeclared => fail input.error_at(offset, "nothing is named {name}")
      :layer => fail input.error_at(offset, "{name} isn't a button, a row, a column or a grid")
      :buttons => {}
    }
  }

  @entries.map((name, entry) => Region { name, buttons: entry.buttons })
}
