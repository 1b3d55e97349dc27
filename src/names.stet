// Numbers the names in a layout as they appear, so that a target can name something further down.
import scan { Scanner }
import ./screen { Layer, Meaning, Name }
import ./words { Word }

// What a name is written for. A `start`, a `fallback` and a plain target all highlight a button.
pub type Purpose = highlight | open | close_to

// A use of the name with this number, which is written in `layer`.
data Mention { name: Size, offset: Size, layer: Size, purpose: Purpose }

// A name's number is its position in `meanings`, where it has none until it's declared.
pub type Names { meanings: Map<Text, Meaning?>, mentions: List<Mention> = [] }

pub fn Names.new() -> Names { Names { meanings: Map() } }

pub fn Names.declare(edit self, input: Scanner, name: Word, take meaning: Meaning) {
  edit known = @meanings.get_or_insert(name.text, none)
  if known is not none {
    fail input.error_at(name.offset, "the name {name.text} is used twice")
  }

  known = meaning
}

// Says that a declared name stands for the buttons in `first..end`.
pub fn Names.assign(edit self, name: Str, first: Size, end: Size) {
  if edit @meanings.get(name) is some(some(:buttons(_, members))) {
    for button in first..end { members.push(button) }
  } else {
    panic("a name is declared as buttons before it's assigned")
  }
}

// Notes a use of the name, and returns the index that it will have in `list`.
pub fn Names.mention(edit self, name: Word, layer: Size, purpose: Purpose) -> Size {
  number = @meanings.position_or_insert(name.text, none)
  @mentions.push(Mention { name: number, offset: name.offset, layer, purpose })
  number
}

type Kind = opening | closing | not_buttons

data Mistake { mention: Mention, kind: Kind, message: Text }

// A file is refused for its mistake of least rank, and of equal ones for the first. Names that
// aren't of buttons go in the order that they first appear, even if that's where they're declared.
fn Mistake.rank(self) -> (Int, Size) {
  (Int(@kind), if @kind == :not_buttons { @mention.name } else { 0 })
}

// A layer can only open those after it, so no dialog is ever open twice. A dialog can only close to
// what's behind it, and only if it has no opener to go back to.
fn Mention.mistake(self, text: Str, meaning: Meaning?, layers: [Layer]) -> Mistake? {
  (kind, message): (Kind, Text) = match (@purpose, meaning) {
    (:open, none) => (:opening, "nothing is named {text}")
    (:open, some(:layer(dialog))) if layers[dialog].starts_closed => {
      if dialog > @layer { return none }
      (:opening, "a dialog can only open those written after it")
    }
    (:open, some(_)) => (:opening, "{text} isn't a `closed` dialog")
    (:close_to, _) if layers[@layer].starts_closed =>
      (:closing, "a `closed` dialog always goes back to its opener, so it can't have `@close to`")
    (:close_to, some(:buttons(layer, _))) if layer >= @layer =>
      (:closing, "{text} isn't on the screen or in an earlier dialog")
    (_, none) => (:not_buttons, "nothing is named {text}")
    (_, some(:layer(_))) => (:not_buttons, "{text} isn't a button, a row, a column or a grid")
    (_, some(:buttons(_, _))) => return none
  }

  Mistake { mention: self, kind, message }
}

// Fails if any mention is of a name that can't serve its purpose.
pub fn Names.check(self, input: Scanner, layers: [Layer]) {
  mistakes = @mentions.filter_map(
    mention => mention.mistake(
      @meanings.key_at(mention.name),
      @meanings.value_at(mention.name),
      layers,
    )
  )
  if mistakes.min_by(mistake => mistake.rank()) is some(first) {
    fail input.error_at(first.mention.offset, first.message)
  }
}

// Lists the names by their numbers, once `check` has passed.
pub fn Names.list(self) -> List<Name> {
  @meanings.map((text, meaning) => Name {
    text,
    meaning: meaning else panic("`check` refuses a name that isn't declared"),
  })
}
