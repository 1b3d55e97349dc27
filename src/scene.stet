// A screen as it looks in one combination of conditions.
import ./conditions { Combination, is_true }
import ./geometry { Rect }
import ./screen { Extent, Group, Screen }

// The conditions have opened this layer, with no key pressed.
pub spec fn is_open(screen: Screen, combination: [Bool], layer: Size) -> Bool {
  screen.layers.get(layer) is some(found)
    and not found.starts_closed
    and is_true(found.item.when, combination)
}

// A button is shown if its own `when` holds, and its group's, and its layer's. If its dialog starts
// closed, a viewer only sees it once they've opened that.
pub spec fn is_shown(screen: Screen, combination: [Bool], button: Size) -> Bool {
  screen.buttons.get(button) is some(found)
    and is_true(found.item.when, combination)
    and screen.groups.get(found.group) is some(group)
    and is_true(group.item.when, combination)
    and screen.layers.get(group.layer) is some(layer)
    and is_true(layer.item.when, combination)
}

pub spec fn is_first_shown(screen: Screen, combination: [Bool], name: Size, button: Size) -> Bool {
  screen.names.get(name) is some(found)
    and found.meaning is :buttons(_, members)
    and any place, member in members {
      member == button
        and is_shown(screen, combination, button)
        and every earlier in 0..place { not is_shown(screen, combination, members[earlier]) }
    }
}

pub type Scene {
  pub readonly screen: read Screen,
  pub readonly combination: Combination,
  pub readonly rects: List<Rect?>,  // Where each button is, or none if it's hidden.
}
  claim @rects.size == @screen.buttons.size
  claim every button, rect in @rects {
    (rect is not none) == is_shown(@screen, @combination, button)
  }

// Where a group's next button goes, measured from the group's origin.
type Pen { x: Int = 0, y: Int = 0, line_height: Int = 0, line_count: Int = 0 }

fn Pen.place(edit self, group: Group, extent: Extent) -> Rect {
  if @line_count == group.columns { self = Pen { y: @y + @line_height + group.gap } }

  left = group.origin.x + @x
  top = group.origin.y + @y
  @x += extent.width + group.gap
  @line_height = max(@line_height, extent.height)
  @line_count += 1
  Rect { left, top, right: left + extent.width, bottom: top + extent.height }
}

// A hidden button takes no room, so the rest of its group closes up.
pub fn Scene.new(screen: Screen, combination: [Bool]) -> Scene {
  claim identical(result.screen, screen) and result.combination == combination

  var pens = List.filled(screen.groups.size, Pen {}), rects = List<Rect?>()
  for button in screen.buttons {
    group = screen.groups[button.group]
    shown = button.item.when.holds(combination)
      and group.item.when.holds(combination)
      and screen.layers[group.layer].item.when.holds(combination)
    rects.push(if shown { pens[button.group].place(group, button.extent) } else { none })
  }

  Scene { screen, combination, rects }
}

// Whether the highlight may be on this button while `layer` is in front.
pub fn Scene.can_focus(self, button: Size, layer: Size) -> Bool {
  claim result == (is_shown(@screen, @combination, button) and @screen.layer_of(button) == layer)

  @rects[button] is not none and @screen.layer_of(button) == layer
}

// The first button of these names that may be highlighted while `layer` is in front.
pub fn Scene.first_focusable(self, names: [Size], layer: Size) -> Size? {
  claim if result is some(button) {
    is_shown(@screen, @combination, button) and @screen.layer_of(button) == layer
  }

  for name in names {
    for button in @screen.buttons_named(name) {
      if @can_focus(button, layer) { return button }
    }
  }

  none
}

// The first button of a name that's shown, whatever may cover it.
pub fn Scene.first_shown(self, name: Size) -> Size? {
  claim every button: Size {
    (result == button) == is_first_shown(@screen, @combination, name, button)
  }

  @screen.buttons_named(name).first_where(button => @rects[button] is not none)
}

// The layer that comes to the front once this one, and any in front of it, have closed. It's never
// a dialog that takes a key to open.
pub fn Scene.layer_behind(self, layer: Size) -> Size {
  claim result < layer and is_open(@screen, @combination, result)
  claim every between in result + 1..layer { not is_open(@screen, @combination, between) }

  for behind in reverse 0..layer {
    found = @screen.layers[behind]
    if not found.starts_closed and found.item.when.holds(@combination) { return behind }
  }

  panic("the screen itself is always open, and can't be closed")
}

pub fn Scene.front_layer(self) -> Size { @layer_behind(@screen.layers.size) }
