// What a viewer can rely on as they open and close dialogs, whatever they press.
part of movement

// Each button is shown, and is in front of the one that opened its dialog. Only the first has no
// opener, and only it is outside the dialogs that take a key to open.
pub spec fn is_stacked(scene: Scene, trail: [Size]) -> Bool {
  every depth, button in trail {
    is_shown(scene.screen, scene.combination, button)
      and starts_closed(scene.screen, scene.screen.layer_of(button)) == (depth > 0)
      and if depth > 0 {
        scene.screen.layer_of(trail[depth - 1]) < scene.screen.layer_of(button)
      }
  }
}

proof fn stays_stacked(scene: Scene, movement: Movement, presses: [Press]) {
  require if movement.start is some(button) { is_in_front(scene, button, scene.screen.layers.size) }
  require every from, moves in movement.moves {
    every move in moves { is_safe(scene, scene.screen.layer_of(from), move) }
  }

  claim is_stacked(scene, movement.trail(presses))

  if presses.size > 0 { stays_stacked(scene, movement, presses[..presses.size - 1]) }
}

// Any key that closes a dialog which the viewer opened closes just that one, and goes to its
// opener.
pub proof fn closing_goes_to_opener(scene: Scene, presses: [Press], key: Press) {
  claim if derive(scene) returns graph { is_stacked(scene, graph.trail(presses)) }
  claim if derive(scene) returns graph {
    if graph.follow(presses) is some(from)
        and starts_closed(scene.screen, scene.screen.layer_of(from))
        and graph.move_at(from, key) is some(:close(_) | :close_to_opener) {
      graph.follow(presses + [key]) is not none
        and graph.trail(presses + [key]) + [from] == graph.trail(presses)
    }
  }

  stays_stacked(scene, derive(scene), presses)
}

// The press at `opened` opens a dialog, which is still open before the last press. Then nothing
// that's pressed in it changes which button the viewer comes back to.
pub proof fn opener_is_kept(movement: Movement, presses: [Press], opened: Size) {
  require opened + 1 < presses.size
  require every count in opened + 1..presses.size {
    movement.trail(presses[..count]).size > movement.trail(presses[..opened]).size
  }

  claim movement.follow(presses) is none
    or movement.trail(presses[..opened]).is_prefix_of(movement.trail(presses))

  if opened + 2 < presses.size {
    opener_is_kept(movement, presses[..presses.size - 1], opened)
  }
}
