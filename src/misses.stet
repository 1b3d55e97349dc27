// Why a target isn't available.
import ./scene { Scene }
import ./screen { Override, Press, Screen }

pub type Reason = hidden | behind(dialog: Size) | in_closed(dialog: Size)

pub data Miss { region: Size, reason: Reason }

// An override that has no available target, with a miss for each.
pub data MisaimedKey { layer: Size, line: Int, press: Press, missed: List<Miss> }

// For a region that the highlight can't move to while `layer` stays in front.
pub fn of_region(screen: Screen, layer: Size, region: Size) -> Miss {
  reason: Reason = match screen.regions[region].buttons.first().map(to => screen.layer_of(to)) {
    some(other) if other < layer => :behind(layer)
    some(other) if other > layer => :in_closed(other)
    else => :hidden
  }

  Miss { region, reason }
}

// For a region that the dialog `layer` can't close to.
fn of_closing(scene: Scene, layer: Size, region: Size) -> Miss {
  reason: Reason = match scene.first_shown(region).map(to => scene.screen.layer_of(to)) {
    none => :hidden
    some(other) if scene.screen.layers[other].starts_closed => :in_closed(other)
    some(_) => :behind(scene.layer_behind(layer))
  }

  Miss { region, reason }
}

pub fn of_override(scene: Scene, layer: Size, override: Override) -> MisaimedKey {
  missed = override.targets.map(target => match target {
    :region(region) => of_region(scene.screen, layer, region)
    :open(region) => Miss { region, reason: :hidden }
    :close_to(region) => of_closing(scene, layer, region)
    :nearest | :stay | :close | :leave => panic("this target is always available")
  })

  MisaimedKey { layer, line: override.line, press: override.press, missed }
}
