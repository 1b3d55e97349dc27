// Reads the name and the options that follow a keyword such as `row` or `button`.
import scan { Scanner }
import ./formula_parser
import ./screen { Extent, Item, Point }
import ./words { Word }

pub table Kind | options: Str {
  screen       | ""
  dialog       | "when"
  row          | "when at size gap"
  column       | "when at size gap"
  grid         | "when at size gap columns"
  button       | "when at size repeat"
}

type Option = when | at | size | gap | columns | repeat

pub data Header {
  kind: Kind,
  name: Word,
  item: Item,
  origin: Point? = none,
  extent: Extent? = none,
  gap: Int = 0,
  columns: Int? = none,
  repeat: Int? = none,
}

// Pixels have 32 bits and counts have 16, so that no sum of them comes near to overflowing.
const max_pixels = 2_147_483_647
const max_count = 65_535

fn read_point(edit input: Scanner) -> Point {
  x = words.read_number(edit input, -max_pixels, max_pixels)
  input.expect_token(",")
  Point { x, y: words.read_number(edit input, -max_pixels, max_pixels) }
}

fn read_extent(edit input: Scanner) -> Extent {
  width = words.read_number(edit input, 1, max_pixels)
  input.expect_token("x")
  Extent { width, height: words.read_number(edit input, 1, max_pixels) }
}

fn eat_option(edit input: Scanner) -> Option? {
  for option in Option.all {
    if words.eat_keyword(edit input, option.name) { return option }
  }

  none
}

pub fn read_header(edit input: Scanner, kind: Kind, line: Int, conditions: [Text]) -> Header {
  name = words.read_word(edit input, "a name for the {kind.name}")
  var header = Header { kind, name, item: Item { name: name.text, line } }, seen = List<Option>()
  loop {
    offset = words.next_offset(edit input)
    option = eat_option(edit input) else return header
    if not kind.options.words().has(option.name) {
      fail input.error_at(offset, "a {kind.name} can't have `{option.name}`")
    }

    if seen.has(option) {
      fail input.error_at(offset, "`{option.name}` is given twice")
    }

    seen.push(option)

    match option {
      :when => header.item.when = formula_parser.read_formula(edit input, conditions)
      :at => header.origin = read_point(edit input)
      :size => header.extent = read_extent(edit input)
      :gap => header.gap = words.read_number(edit input, 0, max_pixels)
      :columns => header.columns = words.read_number(edit input, 1, max_count)
      :repeat => header.repeat = words.read_number(edit input, 1, max_count)
    }
  }
}
