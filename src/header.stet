// Reads the name and the options that follow a keyword such as `row` or `button`.
part of parser

table Kind | options: Str {
  screen   | "start fallback"
  dialog   | "when start fallback closed"
  row      | "when at size gap fallback"
  column   | "when at size gap fallback"
  grid     | "when at size gap columns fallback"
  button   | "when at size repeat fallback important"
}

type Option = when | at | size | gap | columns | repeat | start | fallback | important | closed

data Header {
  kind: Kind,
  name: Word,
  item: Item,
  origin: Point? = none,
  extent: Extent? = none,
  gap: Int = 0,
  columns: Int? = none,
  repeat: Int? = none,
  start: List<Size> = [],
  importance: Importance = :ordinary,
  starts_closed: Bool = false,
}

// Pixels have 32 bits and counts have 16, so that no sum of them comes near to overflowing.
const max_pixels = 2_147_483_647
const max_count = 65_535

fn read_point(edit input: Scanner) -> Point {
  x = words.read_number(edit input, -max_pixels, max_pixels)
  input.expect_token(",")
  Point { x, y: words.read_number(edit input, -max_pixels, max_pixels) }
}

fn read_extent(edit input: Scanner) -> Extent {
  width = words.read_number(edit input, 1, max_pixels)
  input.expect_token("x")
  Extent { width, height: words.read_number(edit input, 1, max_pixels) }
}

fn read_budget(edit input: Scanner) -> Int? {
  if words.eat_keyword(edit input, "within") {
    words.read_number(edit input, 0, max_count)
  } else {
    none
  }
}

fn eat_option(edit input: Scanner) -> Option? {
  for option in Option.all {
    if words.eat_keyword(edit input, option.name) { return option }
  }

  none
}

fn eat_press(edit input: Scanner) -> Press? {
  for press in Press.all {
    if words.eat_keyword(edit input, press.name) { return press }
  }

  none
}

fn Parser.read_name(edit self, layer: Size, purpose: Purpose) -> Size {
  expected = match purpose {
    :open => "a dialog's name"
    :highlight | :close_to => "the name of a button, a row, a column or a grid"
  }

  @names.mention(words.read_word(edit @input, expected), layer, purpose)
}

// Reads the list after `start` or `fallback`.
fn Parser.read_names(edit self, layer: Size) -> List<Size> {
  var listed: List<Size> = [@read_name(layer, :highlight)]
  while words.eat_keyword(edit @input, "or") { listed.push(@read_name(layer, :highlight)) }
  listed
}

// The special targets begin with @, so that a button can be named close.
fn Parser.read_target(edit self, layer: Size) -> Target {
  if not @input.eat_token("@") { return :buttons(@read_name(layer, :highlight)) }

  expected = "open, nearest, stay, close or leave after `@`"
  word = words.read_word(edit @input, expected)
  match word.text {
    "open" => :open(@read_name(layer, :open))
    "nearest" => :nearest
    "stay" => :stay
    "close" if layer == 0 => fail @error_at(word, "there's no dialog to close here")
    "close" => if words.eat_keyword(edit @input, "to") {
      :close_to(@read_name(layer, :close_to))
    } else {
      :close
    }
    "leave" => :leave
    else => fail @error_at(word, "expected {expected}")
  }
}

fn Parser.read_override(edit self, press: Press, layer: Size) -> Override {
  line = @lines.line_at(@input.offset())
  var targets: List<Target> = [@read_target(layer)]
  while words.eat_keyword(edit @input, "or") {
    if targets.last() is not some(:buttons(_) | :open(_) | :close_to(_)) {
      fail @input.error(
        "except for `@open` and `@close to`, a target with `@` is always available, so it has to come last"
      )
    }

    targets.push(@read_target(layer))
  }

  Override { line, press, targets }
}

// Reads one option or override into the header, and returns its keyword, or none if there isn't
// one.
fn Parser.read_option(edit self, edit header: Header, layer: Size) -> Word? {
  offset = words.next_offset(edit @input)
  if eat_press(edit @input) is some(press) {
    header.item.overrides.push(@read_override(press, layer))
    return Word { text: press.name, offset }
  }

  option = try eat_option(edit @input)
  if not header.kind.options.words().has(option.name) {
    fail @input.error_at(offset, "a {header.kind.name} can't have `{option.name}`")
  }

  match option {
    :when => header.item.when = @read_formula()
    :at => header.origin = read_point(edit @input)
    :size => header.extent = read_extent(edit @input)
    :gap => header.gap = words.read_number(edit @input, 0, max_pixels)
    :columns => header.columns = words.read_number(edit @input, 1, max_count)
    :repeat => header.repeat = words.read_number(edit @input, 1, max_count)
    :start => header.start = @read_names(layer)
    :fallback => header.item.fallback = @read_names(layer)
    :important => header.importance = :important(read_budget(edit @input))
    :closed => header.starts_closed = true
  }

  Word { text: option.name, offset }
}

fn Parser.read_header(edit self, kind: Kind, layer: Size) -> Header {
  line = @lines.line_at(@input.offset())
  name = words.read_word(edit @input, "a name for the {kind.name}")
  @names.declare(
    @input,
    name,
    if kind is :screen | :dialog { :layer(layer) } else { :buttons(layer, []) },
  )

  var header = Header { kind, name, item: Item { name: name.text, line } }, seen = List<Text>()
  while @read_option(edit header, layer) is some(keyword) {
    if seen.has(keyword.text) { fail @error_at(keyword, "`{keyword.text}` is given twice") }
    seen.push(keyword.text)
  }

  header
}
