// Reads a layout file. README.md describes the format.
import scan { LineIndex, ParseError, Scanner }
import ./conditions { Formula }
import ./formula_parser
import ./names { Names, Purpose }
import ./screen {
  Button, Condition, Extent, Group, Importance, Item, Layer, Override, Point, Press, Screen, Target,
}
import ./words { Word }

part header

type Parser {
  input: Scanner,
  lines: LineIndex,
  screen: Screen = Screen {},
  requirements: List<Formula> = [],
  names: Names = Names(),
}

pub fn parse(text: Str) -> Screen {
  var parser = Parser { input: words.scanner(text), lines: LineIndex(text) }
  if not words.eat_keyword(edit parser.input, "screen") {
    fail parser.input.error("expected `screen`")
  }

  parser.read_layer(:screen)
  parser.input.expect_end()
  parser.names.check(parser.input, parser.screen.layers)
  Screen { ..parser.screen, rule: :all_of(parser.requirements), names: parser.names.list() }
}

fn Parser.error_at(self, word: Word, message: Str) -> ParseError {
  @input.error_at(word.offset, message)
}

fn Parser.missing(self, head: Header, option: Str) -> ParseError {
  @error_at(head.name, "{head.kind.name} {head.name.text} needs `{option}`")
}

fn Parser.read_formula(edit self) -> Formula {
  formula_parser.read_formula(edit @input, @screen.condition_names())
}

fn Parser.read_layer(edit self, kind: Kind) {
  layer = @screen.layers.size
  head = @read_header(kind, layer)
  @screen.layers.push(Layer {
    item: head.item,
    start: head.start,
    starts_closed: head.starts_closed,
  })

  is_screen = kind == :screen
  extras = if is_screen { "condition, require, dialog, " } else { "" }
  expected = "{extras}row, column, grid, button or `}`"
  @input.expect_token("\{")
  while not @input.eat_token("}") {
    keyword = words.read_word(edit @input, expected)
    match keyword.text {
      "condition" if is_screen => @read_condition()
      "require" if is_screen => @read_requirement()
      "dialog" if is_screen => @read_layer(:dialog)
      "row" => @read_group(:row, layer)
      "column" => @read_group(:column, layer)
      "grid" => @read_group(:grid, layer)
      "button" => @read_lone_button(layer)
      else => fail @error_at(keyword, "expected {expected}, but found {keyword.text}")
    }
  }
}

fn Parser.read_condition(edit self) {
  name = words.read_word(edit @input, "a name for the condition")
  if formula_parser.keywords.has(name.text) {
    fail @error_at(name, "`{name.text}` can't name a condition")
  }

  if @screen.condition_names().has(name.text) {
    fail @error_at(name, "the condition {name.text} is declared twice")
  }

  is_fixed = words.eat_keyword(edit @input, "fixed")
  @screen.conditions.push(Condition { name: name.text, is_fixed })
}

fn Parser.read_requirement(edit self) {
  formula = @read_formula()
  @requirements.push(formula)
}

fn Parser.read_group(edit self, kind: Kind, layer: Size) {
  head = @read_header(kind, layer)
  origin = head.origin else fail @missing(head, "at X,Y")
  if kind == :grid and head.columns is none { fail @missing(head, "columns N") }
  columns = if kind == :column { some(1) } else { head.columns }
  @screen.groups.push(Group { item: head.item, layer, origin, gap: head.gap, columns })

  first = @screen.buttons.size
  @input.expect_token("\{")
  while not @input.eat_token("}") {
    if not words.eat_keyword(edit @input, "button") { fail @input.error("expected button or `}`") }
    member = @read_header(:button, layer)
    if member.origin is not none {
      fail @error_at(member.name, "a button in a {kind.name} can't have `at`")
    }

    @add_buttons(member, head.extent)
  }

  @names.assign(head.name.text, first, @screen.buttons.size)
}

fn Parser.read_lone_button(edit self, layer: Size) {
  head = @read_header(:button, layer)
  origin = head.origin else fail @missing(head, "at X,Y")
  if head.repeat is not none {
    fail @error_at(head.name, "only a button in a row, a column or a grid can have `repeat`")
  }

  item = Item { name: head.item.name, line: head.item.line }
  @screen.groups.push(Group { item, layer, origin, gap: 0, columns: none })
  @add_buttons(head, none)
}

// Adds a button, or its numbered copies, to the latest group.
fn Parser.add_buttons(edit self, head: Header, group_extent: Extent?) {
  extent = head.extent else group_extent else fail @missing(head, "size WxH")
  group = @screen.groups.size - 1
  button = Button { item: head.item, group, extent, importance: head.importance }
  first = @screen.buttons.size
  if head.repeat is some(copies) {
    layer = @screen.groups[group].layer
    for index in 0..copies {
      name = "{head.name.text}{index + 1}"
      @names.declare(@input, Word { ..head.name, text: name }, :buttons(layer, []))
      @names.assign(name, first + index, first + index + 1)
      @screen.buttons.push(Button { ..button, item: Item { ..head.item, name } })
    }
  } else {
    @screen.buttons.push(button)
  }

  @names.assign(head.name.text, first, @screen.buttons.size)
}
