// A screen as its layout file describes it. Its parts refer to each other by their indexes.
import ./conditions { Formula }
import ./geometry { Direction }

// The keys of the remote control. Of two equally short routes, we report the one that comes first
// in this order.
pub table Press | direction: Direction? {
  up            | :up
  down          | :down
  left          | :left
  right         | :right
  back          | none
  ok            | none
}

pub data Screen {
  conditions: List<Condition> = [],
  rule: Formula = :constant(true),  // This holds in the combinations that are allowed.
  layers: List<Layer> = [],  // The screen itself comes first, and then its dialogs, back to front.
  groups: List<Group> = [],
  buttons: List<Button> = [],
  names: List<Name> = [],
}

// A fixed condition can't change while the screen is showing.
pub data Condition { name: Text, is_fixed: Bool }

// What layers, groups and buttons have in common.
pub data Item {
  name: Text,
  line: Int,
  when: Formula = :constant(true),
  overrides: List<Override> = [],
  fallback: List<Size> = [],  // The names that can take the highlight from a button that hides.
}

// `start` lists the names where the highlight may begin, best first. A dialog that starts closed
// is opened by a key, and its `when` says when it can be.
pub data Layer { item: Item, start: List<Size>, starts_closed: Bool }

// A row, a column or a grid. A button that stands by itself has a group of its own.
pub data Group {
  item: Item,
  layer: Size,
  origin: Point,
  gap: Int,
  columns: Int?,  // A row has none, since it never wraps.
}

pub data Button { item: Item, group: Size, extent: Extent, importance: Importance }

// An important button has its presses counted, and may have a budget for them.
pub type Importance = ordinary | important(budget: Int?)

// Targets, starts and fallbacks refer to a name by its index.
pub data Name { text: Text, meaning: Meaning }

// Aiming at a name for buttons means the first of them that's shown. Only `@open` names a layer.
pub type Meaning = buttons(layer: Size, members: List<Size>) | layer(Size)

// A key goes to the first of its targets that's available.
pub data Override { line: Int, press: Press, targets: List<Target> }

pub type Target =
  | buttons(name: Size)
  | open(name: Size)
  | close_to(name: Size)
  | nearest
  | stay
  | close
  | leave

pub data Point { x: Int, y: Int }
pub data Extent { width: Int, height: Int }

pub fn Item.override_for(self, press: Press) -> Override? {
  @overrides.first_where(override => override.press == press)
}

pub fn Screen.condition_names(self) -> List<Text> { @conditions.map(condition => condition.name) }

pub fn Screen.layer_of(self, button: Size) -> Size { @groups[@buttons[button].group].layer }

pub fn Screen.buttons_named(self, name: Size) -> [Size] {
  :buttons(_, members) =
    @names[name].meaning else panic("the parser only lets `@open` name anything but buttons")

  members
}

pub fn Screen.name_of(self, button: Size) -> Str { @buttons[button].item.name }

pub fn Screen.name(self) -> Str { @layers[0].item.name }

pub fn Screen.describe_condition(self, condition: Size, is_on: Bool) -> Text {
  name = @conditions[condition].name
  if is_on { name } else { "not {name}" }
}

// Writes a combination as a formula, which can be pasted after `graph --when`.
pub fn Screen.describe(self, combination: [Bool]) -> Text {
  List
    .filled_by(combination.size, index => @describe_condition(index, combination[index]))
    .join(" and ")
}
