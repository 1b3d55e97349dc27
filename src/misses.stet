// Why a target isn't available.
import ./scene { Scene }
import ./screen { Override, Press, Screen }

pub type Reason = hidden | behind(dialog: Size) | in_closed(dialog: Size)

pub data Miss { name: Size, reason: Reason }

// An override that has no available target, with a miss for each.
pub data MisaimedKey { layer: Size, line: Int, press: Press, missed: List<Miss> }

// For a name that the highlight can't move to while `layer` stays in front.
pub fn of_buttons(screen: Screen, layer: Size, name: Size) -> Miss {
  reason: Reason = match screen.buttons_named(name).first().map(to => screen.layer_of(to)) {
    some(other) if other < layer => :behind(layer)
    some(other) if other > layer => :in_closed(other)
    else => :hidden
  }

  Miss { name, reason }
}

// For a name that the dialog `layer` can't close to.
fn of_closing(scene: Scene, layer: Size, name: Size) -> Miss {
  reason: Reason = match scene.first_shown(name).map(to => scene.screen.layer_of(to)) {
    none => :hidden
    some(other) if scene.screen.layers[other].starts_closed => :in_closed(other)
    some(_) => :behind(scene.layer_behind(layer))
  }

  Miss { name, reason }
}

pub fn of_override(scene: Scene, layer: Size, override: Override) -> MisaimedKey {
  missed = override.targets.map(target => match target {
    :buttons(name) => of_buttons(scene.screen, layer, name)
    :open(name) => Miss { name, reason: :hidden }
    :close_to(name) => of_closing(scene, layer, name)
    :nearest | :stay | :close | :leave => panic("this target is always available")
  })

  MisaimedKey { layer, line: override.line, press: override.press, missed }
}
