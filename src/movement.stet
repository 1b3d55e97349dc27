// The movement graph of a scene, which says what each key does on each button.
import ./geometry
import ./scene { Scene, is_open, is_shown }
import ./screen { Override, Press, Screen, Target }

pub type Move =
  | stay
  | focus(Size)
  | close(Size?)  // The dialog closes. This holds none if the next layer has nothing to highlight.
  | leave  // The viewer goes to another screen.
  | misaimed(Override)  // None of its targets is available, so the highlight stays.

pub data Movement {
  start: Size?,             // This is none if the front layer has nothing to highlight.
  moves: List<List<Move>>,  // These are indexed by button, and then by press.
}

pub fn Movement.move(self, from: Size, press: Press) -> Move { @moves[from][Int(press)] }

// Where the highlight is after a press, or none if it's no longer on any button.
pub spec fn Movement.step(self, from: Size, press: Press) -> Size? {
  match try (try @moves.get(from)).get(Int(press)) {
    :stay | :misaimed(_) => from
    :focus(to) | :close(some(to)) => to
    :close(none) | :leave => none
  }
}

// Where the highlight is after a viewer makes these presses from the start.
pub spec fn Movement.follow(self, presses: [Press]) -> Size? {
  last = presses.last() else return @start
  @step(try @follow(presses[..presses.size - 1]), last)
}

pub fn Movement.after(self, from: Size, press: Press) -> Size? {
  claim result == @step(from, press)

  match @move(from, press) {
    :stay | :misaimed(_) => from
    :focus(to) => to
    :close(to) => to
    :leave => none
  }
}

// Whether a viewer can see the button, with no dialog over it, once the layers from `closed` on
// are gone.
pub spec fn is_in_front(scene: Scene, button: Size, closed: Int) -> Bool {
  is_shown(scene.screen, scene.combination, button)
    and scene.screen.layer_of(button) < closed
    and every layer in 0..scene.screen.layers.size {
      if scene.screen.layer_of(button) < layer < closed {
        not is_open(scene.screen, scene.combination, layer)
      }
    }
}

// A move lands on a button that's shown, and only leaves a dialog by closing it.
pub spec fn is_safe(scene: Scene, layer: Size, move: Move) -> Bool {
  match move {
    :focus(to) =>
      is_shown(scene.screen, scene.combination, to) and scene.screen.layer_of(to) == layer
    :close(some(to)) => is_in_front(scene, to, layer)
    :stay | :close(none) | :leave | :misaimed(_) => true
  }
}

// The button that's highlighted when a layer comes to the front.
pub fn entry(scene: Scene, layer: Size) -> Size? {
  claim if result is some(button) { is_safe(scene, layer, :focus(button)) }

  if scene.first_focusable(scene.screen.layers[layer].start, layer) is some(button) {
    return button
  }

  for button in 0..scene.rects.size {
    if scene.can_focus(button, layer) { return button }
  }

  none
}

// `rects` has just the buttons of the layer that `from` is in.
fn neighbor(rects: [geometry.Rect?], from: Size, press: Press) -> Size? {
  geometry.nearest(try rects[from], try press.direction, rects)
}

// A button's override always applies. Its group's applies at the group's edge, and its layer's
// where geometry finds nothing.
fn override_for(screen: Screen, from: Size, press: Press, nearest: Size?) -> Override? {
  button = screen.buttons[from]
  if button.item.override_for(press) is some(own) { return own }
  if nearest is some(to) and screen.buttons[to].group == button.group { return none }

  group = screen.groups[button.group]
  if group.item.override_for(press) is some(inherited) { return inherited }
  if nearest is not none { return none }

  screen.layers[group.layer].item.override_for(press)
}

fn close(scene: Scene, layer: Size) -> Move { :close(entry(scene, scene.layer_behind(layer))) }

// Returns none if the target isn't available from this layer.
fn aim(scene: Scene, layer: Size, target: Target, nearest: Size?) -> Move? {
  match target {
    :region(region) => :focus(try scene.first_focusable([region], layer))
    :nearest => if nearest is some(to) { :focus(to) } else { :stay }
    :stay => :stay
    :close => close(scene, layer)
    :leave => :leave
  }
}

fn decide(scene: Scene, from: Size, press: Press, nearest: Size?) -> Move {
  proved require if nearest is some(to) { is_safe(scene, scene.screen.layer_of(from), :focus(to)) }
  claim is_safe(scene, scene.screen.layer_of(from), result)

  layer = scene.screen.layer_of(from)
  if override_for(scene.screen, from, press, nearest) is some(override) {
    for target in override.targets {
      if aim(scene, layer, target, nearest) is some(move) { return move }
    }

    return :misaimed(override)
  }

  if nearest is some(to) { return :focus(to) }
  if press == :back and layer > 0 { return close(scene, layer) }

  :stay
}

fn moves_from(scene: Scene, from: Size) -> List<Move> {
  claim every move in result { is_safe(scene, scene.screen.layer_of(from), move) }

  layer = scene.screen.layer_of(from)
  if scene.rects[from] is none { return Press.all.map(_ => Move.stay) }

  rects = List.filled_by(scene.rects.size, to => if scene.can_focus(to, layer) {
    scene.rects[to]
  } else {
    none
  })

  Press.all.map(press => decide(scene, from, press, neighbor(rects, from, press)))
}

pub fn derive(scene: Scene) -> Movement {
  claim if result.start is some(button) { is_in_front(scene, button, scene.screen.layers.size) }
  claim every from, moves in result.moves {
    every move in moves { is_safe(scene, scene.screen.layer_of(from), move) }
  }

  Movement {
    start: entry(scene, scene.front_layer()),
    moves: List.filled_by(scene.rects.size, from => moves_from(scene, from)),
  }
}
