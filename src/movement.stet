// The movement graph of a scene, which says what each key does on each button.
import ./geometry
import ./scene { Scene, is_first_shown, is_open, is_shown }
import ./screen { Item, Override, Press, Screen, Target }

part trails

pub type Move =
  | stay
  | focus(Size)
  | close(Size?)  // The dialog closes. This holds none if the next layer has nothing to highlight.
  | open(Size)  // A dialog opens in front, and starts on this button.
  | close_to_opener  // The dialog closes, and the highlight is back on the button that opened it.
  | leave  // The viewer goes to another screen.
  | misaimed(Override)  // None of its targets is available, so the highlight stays.

pub data Movement {
  start: Size?,             // This is none if the front layer has nothing to highlight.
  home: Size?,              // Where the screen itself starts, once no dialog is over it.
  starts: List<Size?>,      // Where each layer starts, if it shows a button.
  layers: List<Size>,       // Which layer each button is in.
  moves: List<List<Move>>,  // These are indexed by button, and then by press.
}

pub fn Movement.move(self, from: Size, press: Press) -> Move { @moves[from][Int(press)] }

pub spec fn Movement.start_of(self, layer: Size) -> Size? { try @starts.get(layer) }

// Where the button's own screen or dialog starts.
pub spec fn Movement.start_around(self, button: Size) -> Size? {
  @start_of(try @layers.get(button))
}

// The same moves, for a viewer who begins somewhere else. Claims say this to describe a search that
// has a start of its own, such as `Routes.inside`.
pub spec fn Movement.starting_on(self, start: Size?) -> Movement { Movement { ..self, start } }

// The same moves, from the start of a dialog that has just been opened.
pub spec fn Movement.inside(self, dialog: Size) -> Movement { @starting_on(@start_of(dialog)) }

pub spec fn Movement.move_at(self, from: Size, press: Press) -> Move? {
  (try @moves.get(from)).get(Int(press))
}

// Where a press leaves the highlight in the end, or none if it's off the screen, lost, or back on
// whichever button opened this dialog. A viewer who opens a dialog, or another screen with OK,
// comes back to the same button.
pub spec fn Movement.step(self, from: Size, press: Press) -> Size? {
  match try @move_at(from, press) {
    :stay | :misaimed(_) | :open(_) => from
    :focus(to) | :close(some(to)) => to
    :leave if press == :ok => from
    :close(none) | :close_to_opener | :leave => none
  }
}

// Like `step`, but this follows the highlight into a dialog that opens.
pub spec fn Movement.step_into(self, from: Size, press: Press) -> Size? {
  if @move_at(from, press) is some(:open(to)) { to } else { @step(from, press) }
}

// After a viewer makes these presses from the start, this has the button that opened each dialog
// that they still have open, and then the one that's highlighted. It's empty if none is.
pub spec fn Movement.trail(self, presses: [Press]) -> [Size] {
  last = presses.last() else return if @start is some(start) { [start] } else { [] }
  before = @trail(presses[..presses.size - 1])
  from = before.last() else return []
  openers = before[..before.size - 1]
  match @move_at(from, last) {
    some(:open(to)) => before + [to]
    some(:close_to_opener) => openers
    else => if @step(from, last) is some(to) { openers + [to] } else { [] }
  }
}

// Where the highlight is after a viewer makes these presses from the start.
pub spec fn Movement.follow(self, presses: [Press]) -> Size? { @trail(presses).last() }

// Any number of presses, with none of the limits that a list in the code has.
pub spec data Walk { presses: List<Press> }

pub spec fn Movement.reaches(self, button: Int) -> Bool {
  any walk: Walk { @follow(walk.presses) == button }
}

// A viewer can get to the button in `count` presses, and in no fewer.
pub spec fn Movement.takes(self, count: Int, button: Int) -> Bool {
  opaque

  (any walk: Walk {
    @follow(walk.presses) == button and walk.presses.size == count
  })
    and every walk: Walk {
      if @follow(walk.presses) == button { walk.presses.size >= count }
    }
}

// A viewer can't get to any of the buttons in fewer than `count` presses.
pub spec fn Movement.needs(self, count: Int, buttons: [Size]) -> Bool {
  every walk: Walk {
    if @follow(walk.presses) is some(to) and buttons.has(to) { walk.presses.size >= count }
  }
}

// The key closes a dialog, and there's nothing to highlight behind that.
pub spec fn Movement.loses_highlight(self, from: Size, press: Press) -> Bool {
  @moves.get(from) is some(moves) and moves.get(Int(press)) is some(:close(none))
}

// Where a press leaves the highlight, once any dialog that it opens has been closed again.
pub fn Movement.next_skipping_dialogs(self, from: Size, press: Press) -> Size? {
  claim result == @step(from, press)

  match @move(from, press) {
    :stay | :misaimed(_) | :open(_) => from
    :focus(to) => to
    :close(to) => to
    :leave if press == :ok => from
    :close_to_opener | :leave => none
  }
}

// Where a press puts the highlight at once, even if that's in a dialog that it opens.
pub fn Movement.next_entering_dialogs(self, from: Size, press: Press) -> Size? {
  claim result == @step_into(from, press)

  if @move(from, press) is :open(to) { to } else { @next_skipping_dialogs(from, press) }
}

// Whether a viewer can see the button, with no dialog over it, once the layers from `closed` on
// are gone.
pub spec fn is_in_front(scene: Scene, button: Size, closed: Int) -> Bool {
  is_shown(scene.screen, scene.combination, button)
    and is_open(scene.screen, scene.combination, scene.screen.layer_of(button))
    and scene.screen.layer_of(button) < closed
    and every layer in 0..scene.screen.layers.size {
      if scene.screen.layer_of(button) < layer < closed {
        not is_open(scene.screen, scene.combination, layer)
      }
    }
}

// There's no button to highlight once the layers from `closed` on are gone.
pub spec fn is_bare(scene: Scene, closed: Int) -> Bool {
  every button in 0..scene.rects.size { not is_in_front(scene, button, closed) }
}

pub spec fn starts_closed(screen: Screen, layer: Size) -> Bool {
  screen.layers.get(layer) is some(found) and found.starts_closed
}

// A move lands on a button that's shown, and only leaves a dialog by closing it. It only loses the
// highlight if there's nothing behind the dialog to take it. A key only opens a later dialog that
// starts closed, and such a dialog only ever closes to its opener.
pub spec fn is_safe(scene: Scene, layer: Size, move: Move) -> Bool {
  match move {
    :focus(to) =>
      is_shown(scene.screen, scene.combination, to) and scene.screen.layer_of(to) == layer
    :close(some(to)) => not starts_closed(scene.screen, layer) and is_in_front(scene, to, layer)
    :close(none) => not starts_closed(scene.screen, layer) and is_bare(scene, layer)
    :open(to) => is_shown(scene.screen, scene.combination, to)
      and scene.screen.layer_of(to) > layer
      and starts_closed(scene.screen, scene.screen.layer_of(to))
    :close_to_opener => starts_closed(scene.screen, layer)
    :stay | :leave | :misaimed(_) => true
  }
}

// How well `to` suits a key on `from`, or none if the key doesn't consider it.
spec fn standing(scene: Scene, from: Size, press: Press, to: Size) -> (Bool, Int, Int, Int, Int)? {
  here = try try scene.rects.get(from)
  there = try try scene.rects.get(to)
  if scene.screen.layer_of(to) != scene.screen.layer_of(from) { return none }

  geometry.standing(here, try press.direction, there)
}

// `nearest` is the best of the buttons that the key considers, and the first of any that tie. It's
// none only if there aren't any.
pub spec fn is_nearest(scene: Scene, from: Size, press: Press, nearest: Size?) -> Bool {
  if nearest is some(to) {
    standing(scene, from, press, to) is some(least) and every other in 0..scene.rects.size {
      if standing(scene, from, press, other) is some(rival) { (least, to) <= (rival, other) }
    }
  } else {
    every other in 0..scene.rects.size { standing(scene, from, press, other) is none }
  }
}

// A tie is never left open.
pub proof fn nearest_is_unique(scene: Scene, from: Size, press: Press, one: Size?, other: Size?) {
  claim if is_nearest(scene, from, press, one) and is_nearest(scene, from, press, other) {
    one == other
  }
}

spec fn has_override(item: Item, press: Press) -> Bool {
  any override in item.overrides { override.press == press }
}

spec fn is_overridden(screen: Screen, from: Size, press: Press, nearest: Size?) -> Bool {
  button = screen.buttons[from]
  group = screen.groups[button.group]
  stays_in_group = nearest is some(to) and screen.buttons[to].group == button.group
  has_override(button.item, press)
    or (not stays_in_group and has_override(group.item, press))
    or (nearest is none and has_override(screen.layers[group.layer].item, press))
}

// What a key does if no override applies.
spec fn is_default(layer: Size, press: Press, nearest: Size?, move: Move) -> Bool {
  if nearest is some(to) { return move == :focus(to) }

  if press == :back and layer > 0 { move is :close(_) | :close_to_opener } else { move is :stay }
}

pub spec fn follows_geometry(scene: Scene, from: Size, press: Press, move: Move) -> Bool {
  any nearest: Size? {
    is_nearest(scene, from, press, nearest)
      and (is_overridden(scene.screen, from, press, nearest)
        or is_default(scene.screen.layer_of(from), press, nearest, move))
  }
}

// The item has a `@close to` for this key, whose name stands for `to`.
spec fn has_closing(scene: Scene, item: Item, press: Press, to: Size) -> Bool {
  any override in item.overrides {
    override.press == press and any target in override.targets {
      target is :close_to(name) and is_first_shown(scene.screen, scene.combination, name, to)
    }
  }
}

// The layout says so on the button, on its group or on its dialog.
pub spec fn may_close_to(scene: Scene, from: Size, press: Press, to: Size) -> Bool {
  button = scene.screen.buttons[from]
  group = scene.screen.groups[button.group]
  has_closing(scene, button.item, press, to)
    or has_closing(scene, group.item, press, to)
    or has_closing(scene, scene.screen.layers[group.layer].item, press, to)
}

// The button that's highlighted when a layer comes to the front.
pub fn entry(scene: Scene, layer: Size) -> Size? {
  claim if result is some(button) { is_safe(scene, layer, :focus(button)) }
  claim if result is none {
    every button in 0..scene.rects.size { not is_safe(scene, layer, :focus(button)) }
  }

  // This saves looking through all the buttons for each dialog that's hidden.
  if not scene.screen.layers[layer].item.when.holds(scene.combination) { return none }

  if scene.first_focusable(scene.screen.layers[layer].start, layer) is some(button) {
    return button
  }

  for button in 0..scene.rects.size {
    if scene.can_focus(button, layer) { return button }
  }

  none
}

// `rects` has just the buttons of the layer that `from` is in.
fn neighbor(scene: Scene, rects: [geometry.Rect?], from: Size, press: Press) -> Size? {
  proved require rects.size == scene.rects.size and from < rects.size
  proved require every to, rect in rects {
    rect
      == if scene.screen.layer_of(to) == scene.screen.layer_of(from) {
        scene.rects[to]
      } else {
        none
      }
  }

  claim is_nearest(scene, from, press, result)

  geometry.nearest(try scene.rects[from], try press.direction, rects)
}

// A button's override always applies. Its group's applies at the group's edge, and its layer's
// where geometry finds nothing.
fn override_for(screen: Screen, from: Size, press: Press, nearest: Size?) -> Override? {
  button = screen.buttons[from]
  if button.item.override_for(press) is some(own) { return own }
  if nearest is some(to) and screen.buttons[to].group == button.group { return none }

  group = screen.groups[button.group]
  if group.item.override_for(press) is some(inherited) { return inherited }
  if nearest is not none { return none }

  screen.layers[group.layer].item.override_for(press)
}

fn close(scene: Scene, layer: Size) -> Move {
  if scene.screen.layers[layer].starts_closed { return :close_to_opener }

  :close(entry(scene, scene.layer_behind(layer)))
}

// Returns none unless the name shows a button, which closing this one dialog would uncover.
fn close_to(scene: Scene, layer: Size, name: Size) -> Move? {
  claim every button: Size {
    (result == :close(button))
      == (is_first_shown(scene.screen, scene.combination, name, button)
        and is_in_front(scene, button, layer))
  }

  // A key that names a button never goes anywhere else.
  claim if result is some(move) { move is :close(some(_)) and is_safe(scene, layer, move) }

  if scene.screen.layers[layer].starts_closed {
    panic("the parser refuses `@close to` in a dialog that starts closed")
  }

  to = try scene.first_shown(name)
  if scene.screen.layer_of(to) != scene.layer_behind(layer) { return none }

  :close(to)
}

// Returns none unless the dialog's `when` holds and it shows a button.
fn open(scene: Scene, layer: Size, name: Size) -> Move? {
  if scene.screen.names[name].meaning is :layer(dialog)
      and dialog > layer
      and scene.screen.layers[dialog].starts_closed {
    return :open(try entry(scene, dialog))
  }

  panic("the parser only lets `@open` name a later dialog that starts closed")
}

// Returns none if the target isn't available from this layer.
fn aim(scene: Scene, layer: Size, target: Target, nearest: Size?) -> Move? {
  match target {
    :buttons(name) => :focus(try scene.first_focusable([name], layer))
    :open(name) => open(scene, layer, name)
    :close_to(name) => close_to(scene, layer, name)
    :nearest => if nearest is some(to) { :focus(to) } else { :stay }
    :stay => :stay
    :close => close(scene, layer)
    :leave => :leave
  }
}

fn decide(scene: Scene, from: Size, press: Press, nearest: Size?) -> Move {
  proved require if nearest is some(to) { is_safe(scene, scene.screen.layer_of(from), :focus(to)) }
  claim is_safe(scene, scene.screen.layer_of(from), result)
  claim if result is :open(to) { entry(scene, scene.screen.layer_of(to)) == to }
  claim if result is :close(some(to)) {
    entry(scene, scene.screen.layer_of(to)) == to or may_close_to(scene, from, press, to)
  }

  claim is_overridden(scene.screen, from, press, nearest)
    or is_default(scene.screen.layer_of(from), press, nearest, result)

  layer = scene.screen.layer_of(from)
  if override_for(scene.screen, from, press, nearest) is some(override) {
    for target in override.targets {
      if aim(scene, layer, target, nearest) is some(move) { return move }
    }

    return :misaimed(override)
  }

  if nearest is some(to) { return :focus(to) }
  if press == :back and layer > 0 { return close(scene, layer) }

  :stay
}

fn moves_from(scene: Scene, from: Size) -> List<Move> {
  claim every move in result { is_safe(scene, scene.screen.layer_of(from), move) }
  claim every move in result {
    if move is :open(to) { entry(scene, scene.screen.layer_of(to)) == to }
  }

  claim result.size == Press.all.size
  claim every press: Press {
    if result[Int(press)] is :close(some(to)) {
      entry(scene, scene.screen.layer_of(to)) == to or may_close_to(scene, from, press, to)
    }
  }

  claim if is_shown(scene.screen, scene.combination, from) {
    every press: Press { follows_geometry(scene, from, press, result[Int(press)]) }
  }

  layer = scene.screen.layer_of(from)
  if scene.rects[from] is none { return Press.all.map(_ => Move.stay) }

  rects = List.filled_by(scene.rects.size, to => if scene.can_focus(to, layer) {
    scene.rects[to]
  } else {
    none
  })

  Press.all.map(press => decide(scene, from, press, neighbor(scene, rects, from, press)))
}

pub fn derive(scene: Scene) -> Movement {
  claim if result.start is some(button) { is_in_front(scene, button, scene.screen.layers.size) }
  claim every from, moves in result.moves {
    every move in moves { is_safe(scene, scene.screen.layer_of(from), move) }
  }

  claim if result.home is some(button) { is_in_front(scene, button, 1) }

  // Unless an override applies, an arrow goes to the nearest button, and back closes a dialog.
  claim result.moves.size == scene.screen.buttons.size
  claim every from, moves in result.moves {
    moves.size == Press.all.size
      and if is_shown(scene.screen, scene.combination, from) {
        every press: Press { follows_geometry(scene, from, press, moves[Int(press)]) }
      }
  }

  // The highlight starts somewhere, if there's a button in front.
  claim if result.start is none { is_bare(scene, scene.screen.layers.size) }
  claim if result.home is none { is_bare(scene, 1) }

  claim result.layers.size == scene.screen.buttons.size
  claim every button, layer in result.layers { layer == scene.screen.layer_of(button) }

  // Each layer starts on its entry, and that's where the highlight comes into it.
  claim result.starts.size == scene.screen.layers.size
  claim every layer, found in result.starts { found == entry(scene, layer) }
  claim if result.start is some(button) { result.start_around(button) == button }
  claim if result.home is some(button) { result.start_around(button) == button }
  claim every moves in result.moves {
    every move in moves {
      if move is :open(to) { result.start_around(to) == to }
    }
  }

  // Only a `@close to` for the key that's pressed brings it in anywhere else.
  claim every from, moves in result.moves {
    every press: Press {
      if moves[Int(press)] is :close(some(to)) {
        result.start_around(to) == to or may_close_to(scene, from, press, to)
      }
    }
  }

  by_layer = List.filled_by(scene.screen.layers.size, layer => entry(scene, layer))
  Movement {
    start: by_layer[scene.front_layer()],
    home: by_layer[scene.layer_behind(1)],
    layers: List.filled_by(scene.rects.size, button => scene.screen.layer_of(button)),
    moves: List.filled_by(scene.rects.size, from => moves_from(scene, from)),
    starts: by_layer,
  }
}
