// A slow and plain model of the checker, which shares no code with it.
import ./sketches { Sketch, keys }

// A sketch in one combination. Parts are given by their indexes.
pub data World { sketch: Sketch, values: List<Bool> }

// `lost` holds the layer that has nothing to highlight, and `misaimed` the part whose override it
// is.
type Outcome = at(Size) | opens(Size) | returns | gone | lost(Size) | misaimed(Size)

// A part, and then the parts that it's inside.
pub fn World.lineage(self, part: Size) -> List<Size> {
  [part] + @lineage(@sketch.parts[part].parent else return [part])
}

fn World.is_shown(self, part: Size) -> Bool {
  @lineage(part)
    .map(index => @sketch.parts[index].when)
    .all(
      when => when.is_empty()
        or when.any(literals => literals.all(((condition, is_on)) => @values[condition] == is_on))
    )
}

fn World.parts(self) -> List<Size> { List.filled_by(@sketch.parts.size, index => index) }

pub fn World.buttons(self) -> List<Size> {
  @parts().filter(part => @sketch.parts[part].is_button())
}

fn World.buttons_in(self, layer: Size) -> List<Size> {
  @buttons().filter(button => @lineage(button)[2] == layer and @is_shown(button))
}

fn World.named(self, names: [Text], layer: Size) -> Size? {
  names
    .flat_map(
      name => @buttons_in(layer)
        .filter(button => @lineage(button).any(part => @sketch.parts[part].name == name))
    )
    .first()
}

fn World.entry(self, layer: Size) -> Size? {
  @named(@sketch.parts[layer].start, layer) else @buttons_in(layer).first()
}

fn World.enter_before(self, part: Size) -> Outcome {
  layer = @parts()[..part].last_where(
    index => @sketch.parts[index].parent is none
      and not @sketch.parts[index].is_closed
      and @is_shown(index)
  ) else panic("layer0 is open")
  if @entry(layer) is some(button) { :at(button) } else { :lost(layer) }
}

fn World.close(self, layer: Size) -> Outcome {
  if @sketch.parts[layer].is_closed { :returns } else { @enter_before(layer) }
}

// The first button with this name, or in a group with it, that's shown.
fn World.stands_for(self, name: Str) -> Size? {
  @buttons().first_where(
    button => @is_shown(button) and @lineage(button).any(part => @sketch.parts[part].name == name)
  )
}

// Why a viewer wouldn't see a name's button once just the dialog `layer` had closed, if they
// wouldn't.
pub fn World.obstacle(self, name: Str, layer: Size) -> Text? {
  button = @stands_for(name) else return "hidden"
  there = @lineage(button)[2]
  if @sketch.parts[there].is_closed { return "in the closed dialog layer{there}" }

  cover = try @parts()[there + 1..layer].last_where(
    part => @sketch.parts[part].kind == :dialog
      and not @sketch.parts[part].is_closed
      and @is_shown(part)
  )
  "behind the dialog layer{cover}"
}

fn World.aim(self, target: Text, layer: Size) -> Outcome? {
  if target.strip_prefix("@close to ") is some(behind) {
    if @obstacle(behind, layer) is not none { return none }

    return :at(try @stands_for(behind))
  }

  name = target.strip_prefix("@open ") else return :at(try @named([target], layer))
  :opens(try @entry(@sketch.parts.find_where(part => part.name == name) else panic("it exists")))
}

// The stretch of one axis that a button covers.
data Span { low: Int, high: Int }
data Place { x: Span, y: Span }

fn World.size_of(self, button: Size) -> (Int, Int) {
  @lineage(button).filter_map(part => @sketch.parts[part].size)[0]
}

fn World.place(self, button: Size) -> Place {
  parent = @lineage(button)[1]
  group = @sketch.parts[parent]
  earlier = @parts()[parent + 1..button].filter(other => @is_shown(other))
  per_line = match group.kind {
    :grid => group.columns
    :column => 1
    else => earlier.size + 1
  }

  line_start = earlier.size - earlier.size % per_line
  left = group.x + earlier[line_start..].sum(other => @size_of(other).0 + group.gap)
  var top = group.y
  for line in earlier[..line_start].chunks(per_line) {
    top += (line.map(other => @size_of(other).1).max() else panic("no line is empty")) + group.gap
  }

  (width, height) = @size_of(button)
  Place { x: Span { low: left, high: left + width }, y: Span { low: top, high: top + height } }
}

fn World.nearest(self, from: Size, key: Str) -> Size? {
  here = @place(from)
  var ranked = List<List<Int>>()
  for to in @buttons_in(@lineage(from)[2]) {
    there = @place(to)
    (ahead, ours, theirs) = match key {
      "up" => (here.y.low - there.y.high, here.x, there.x)
      "down" => (there.y.low - here.y.high, here.x, there.x)
      "left" => (here.x.low - there.x.high, here.y, there.y)
      "right" => (there.x.low - here.x.high, here.y, there.y)
      else => return none
    }

    overlap = min(ours.high, theirs.high) - max(ours.low, theirs.low)
    aside = max(-overlap, 0)
    if ahead < 0 or aside > ahead { continue }

    off_center = ((ours.low + ours.high) - (theirs.low + theirs.high)).abs()
    out_of_line = if overlap > 0 { 0 } else { 1 }
    ranked.push([out_of_line, ahead + aside, off_center, there.y.low, there.x.low, to])
  }

  Size((try ranked.sorted().first())[5])
}

fn World.press(self, from: Size, key: Str) -> Outcome {
  [_, group, layer] = @lineage(from) else panic("a button is in a group in a layer")
  nearest = @nearest(from, key)
  var owners: List<Size> = [from]
  if nearest.map(to => @lineage(to)[1]) != group { owners.push(group) }
  if nearest is none { owners.push(layer) }
  for owner in owners {
    for target in @sketch.parts[owner].overrides.get(key) else continue {
      match target {
        "@stay" => return :at(from)
        "@nearest" => return :at(nearest else from)
        "@leave" => return :gone
        "@close" => return @close(layer)
        else => if @aim(target, layer) is some(outcome) { return outcome }
      }
    }

    return :misaimed(owner)
  }

  if key == "back" and layer > 0 { @close(layer) } else { :at(nearest else from) }
}

// Where a key on a shown button lands, as `graph` should word it, if it closes a dialog.
pub fn World.landing(self, from: Size, key: Str) -> Text? {
  match @press(from, key) {
    :at(to) if @lineage(to)[2] != @lineage(from)[2] => "b{to}"
    :returns => "(opener)"
    :lost(_) => "(nothing)"
    else => none
  }
}

// Finds every button that's within 0 presses, then within 1, and so on, without opening a dialog.
fn distances(outcomes: Map<Size, List<Outcome>>, start: Size) -> Map<Size, Int> {
  var found: Map<Size, Int> = Map.of_pairs([(start, 0)])
  for presses in 1..outcomes.size {
    for from in found.keys() {
      for outcome in outcomes.get(from) else panic("the highlight is on a hidden button") {
        if outcome is :at(to) and not found.has(to) { found[to] = presses }
      }
    }
  }

  found
}

// Keys are given by their places in `keys`.
pub data Way { start: Size, keys: List<Size> }

fn World.outcomes(self) -> Map<Size, List<Outcome>> {
  Map.of(
    @buttons().filter(button => @is_shown(button)),
    button => (button, keys.map(key => @press(button, key))),
  )
}

// Tries every key on every button, under every stack of openers that a viewer can bring to it,
// shorter ways and earlier keys first. It stops if the dialog that `start` is in goes to an opener.
fn ways_from(outcomes: Map<Size, List<Outcome>>, start: Size) -> Map<Size, Way> {
  var best = Map<Size, Way>(), seen = Set<List<Size>>(), queue = Deque<(List<Size>, Way)>()
  queue.push_back(([start], Way { start, keys: [] }))
  while queue.pop_front() is some((stack, way)) {
    if stack.is_empty() or seen.has(stack) { continue }

    seen.add(stack)
    button = stack[stack.size - 1]
    openers = stack[..stack.size - 1]
    if not best.has(button) { best[button] = way }
    for key, outcome in outcomes[button] {
      next: List<Size> = match outcome {
        :at(to) => openers + [to]
        :opens(to) => stack + [to]
        :returns => openers
        :gone | :lost(_) | :misaimed(_) => continue
      }

      if not seen.has(next) { queue.push_back((next, way.then(key))) }
    }
  }

  best
}

pub fn World.ways(self) -> Map<Size, Way> {
  :at(start) = @enter_before(@sketch.parts.size) else return Map()
  ways_from(@outcomes(), start)
}

pub fn World.layer_of(self, part: Size) -> Size { @lineage(part).reversed()[0] }

// The ways from a dialog's own start, as if it had just been opened.
fn World.ways_inside(self, dialog: Size) -> Map<Size, Way> {
  ways_from(@outcomes(), @entry(dialog) else panic("it shows a button"))
}

fn World.layers_along(self, ways: Map<Size, Way>) -> List<Size> {
  ways.keys().map(button => @layer_of(button))
}

// The dialogs that are left open in each of the worlds. It goes on adding until it finds no more.
pub fn left_open_in(worlds: [World]) -> List<List<Size>> {
  from_start = worlds.map(world => world.layers_along(world.ways()))
  var opened = copy from_start, found = worlds.map(_ => List<Size>()), is_growing = true
  while replace(edit is_growing, false) {
    for here, world in worlds {
      for dialog, part in world.sketch.parts {
        if not part.is_closed or world.buttons_in(dialog).is_empty() { continue }
        if from_start[here].has(dialog) or found[here].has(dialog) { continue }

        for there, other in worlds {
          if other.can_become(world) and opened[there].has(dialog) {
            found[here].push(dialog)
            opened[here] += world.layers_along(world.ways_inside(dialog))
            is_growing = true
            break
          }
        }
      }
    }
  }

  found
}

// The keys that a button counts as having for `@leave`, from the dialogs that it opens.
fn borrowed_keys(outcomes: Map<Size, List<Outcome>>, button: Size) -> List<Size> {
  var found = List<Size>()
  for outcome in outcomes[button] {
    :opens(start) = outcome else continue
    for inner in ways_from(outcomes, start).keys() {
      for key, there in outcomes[inner] {
        if there == :gone { found.push(key) }
      }
    }
  }

  found
}

fn Way.then(self, key: Size) -> Way { Way { ..self, keys: @keys + [key] } }

fn Way.order(self) -> (Int, List<Size>) { (@keys.size, @keys) }

fn World.has_way_out(
  self,
  button: Size,
  outcomes: Map<Size, List<Outcome>>,
  region: [Size],
) -> Bool {
  layer = @lineage(button)[2]
  var results = borrowed_keys(outcomes, button).map(key => (key, Outcome.gone))
  for key, outcome in outcomes[button] { results.push((key, outcome)) }
  for (key, outcome) in results {
    is_way_out = match outcome {
      :gone if keys[key] == "ok" => layer > 0 and region.any(other => other == @entry(layer))
      :gone | :lost(_) | :returns => true
      :at(_) | :opens(_) | :misaimed(_) => false
    }

    if is_way_out { return true }
  }

  false
}

// Something that's true in one combination.
pub type Fact =
  | takes(button: Size, presses: Int)
  | too_far(button: Size, way: Way)
  | unreachable(button: Size)
  | trap(region: List<Size>, way: Way)
  | misaimed(owner: Size, key: Text)
  | misaimed_start(layer: Size)
  | empty(layer: Size, way: Way?)
  | vanishes(button: Size, way: Way)

// For each world, what a viewer meets from its start, and then in each dialog that's left open.
pub fn facts_in(worlds: [World]) -> List<List<Fact>> {
  left_open = left_open_in(worlds)
  List.filled_by(worlds.size, index => {
    world = worlds[index]
    from_start: List<Fact> = match world.enter_before(world.sketch.parts.size) {
      :at(button) => world.facts_from(button, worlds)
      :lost(layer) => [:empty(layer, none)]
      else => panic("entering a layer has no other outcome")
    }

    from_start + left_open[index].flat_map(dialog => world.facts_inside(dialog, worlds))
  })
}

// Nothing is counted in a dialog that's left open, and those that it opens have their own turn.
fn World.facts_inside(self, dialog: Size, worlds: [World]) -> List<Fact> {
  @facts_from(@entry(dialog) else panic("it shows a button"), worlds).filter(fact => match fact {
    :takes(_, _) | :too_far(_, _) => false
    :unreachable(part)
      | :misaimed(part, _)
      | :misaimed_start(part)
      | :empty(part, _)
      | :vanishes(part, _) => @layer_of(part) == dialog
    :trap(region, _) => @layer_of(region[0]) == dialog
  })
}

// `worlds` has all the allowed combinations.
fn World.facts_from(self, start: Size, worlds: [World]) -> List<Fact> {
  outcomes = @outcomes()
  ways = ways_from(outcomes, start)
  reached = Map.of(ways.keys(), button => (button, ways[button].keys.size))
  var facts = List<Fact>(), losses = List<(Size, Way)>()
  for button, results in outcomes {
    layer = @lineage(button)[2]
    if not @buttons_in(layer).any(other => reached.has(other)) { continue }

    starts = @sketch.parts[layer].start
    if not starts.is_empty() and @named(starts, layer) is none {
      facts.push(:misaimed_start(layer))
    }

    for key, outcome in results {
      if outcome is :misaimed(owner) { facts.push(:misaimed(owner, keys[key])) }
      if outcome is :lost(empty) and reached.has(button) {
        losses.push((empty, ways[button].then(key)))
      }
    }

    if not reached.has(button) { facts.push(:unreachable(button)) }
  }

  for (empty, way) in losses.sorted_by(loss => loss.1.order()) { facts.push(:empty(empty, way)) }

  onward = Map.of(reached.keys(), button => (button, distances(outcomes, button).keys().sorted()))
  for button, region in onward {
    is_closed = region.all(other => onward.get(other) == region)
      and not region.any(other => @has_way_out(other, outcomes, region))
    if is_closed and not region.any(other => other == @entry(0)) {
      facts.push(:trap(region, region.map(other => ways[other]).sorted_by(way => way.order())[0]))
    }

    if worlds.any(next => @can_become(next) and next.loses(button)) {
      facts.push(:vanishes(button, ways[button]))
    }
  }

  for button, presses in reached {
    facts.push(:takes(button, presses))
    if @sketch.parts[button].budget is some(budget) and presses > budget {
      facts.push(:too_far(button, ways[button]))
    }
  }

  facts
}

pub fn World.can_become(self, next: World) -> Bool {
  [0, 1, 2].all(n => not @sketch.is_fixed[n] or next.values[n] == @values[n])
}

fn World.is_allowed(self) -> Bool {
  [c0, c1, c2] = @values else panic("there are three conditions")
  match @sketch.requirement {
    :free => true
    :exclusive => c1 != c2
    :one_of_three => @values.count(is_on => is_on) == 1
    :dependent => not c1 or (c0 and not c2)
  }
}

pub fn World.loses(self, button: Size) -> Bool {
  layer = @lineage(button)[2]
  @is_shown(layer)
    and not @is_shown(button)
    and @lineage(button).all(part => @named(@sketch.parts[part].fallback, layer) is none)
}

// The allowed combinations, with off before on.
pub fn worlds_of(sketch: Sketch) -> List<World> {
  List
    .filled_by(8, n => World { sketch, values: [n / 4 == 1, n / 2 % 2 == 1, n % 2 == 1] })
    .filter(world => world.is_allowed())
}

fn Fact.words(self) -> Text {
  match self {
    :takes(button, presses) => "b{button} takes {presses}"
    :too_far(button, _) => "too far b{button}"
    :unreachable(button) => "unreachable b{button}"
    :trap(region, _) => "trap b{region[0]}"
    :misaimed(owner, key) => "misaimed {key} on line {owner + 1}"
    :misaimed_start(layer) => "misaimed start layer{layer}"
    :empty(layer, _) => "empty layer{layer}"
    :vanishes(button, _) => "vanishes b{button}"
  }
}

// Each fact begins with its combination.
pub fn expected_facts(sketch: Sketch) -> Set<Text> {
  worlds = worlds_of(sketch)
  var expected = Set<Text>()
  for index, facts in facts_in(worlds) {
    for fact in facts { expected.add("{worlds[index].values} {fact.words()}") }
  }

  expected
}

// Whether the button is ever shown in a dialog that's left open.
pub fn is_shown_left_open(worlds: [World], left_open: [List<Size>], button: Size) -> Bool {
  for index, world in worlds {
    if world.is_shown(button) and left_open[index].has(world.layer_of(button)) { return true }
  }

  false
}
