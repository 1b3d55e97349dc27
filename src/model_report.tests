// What `check` should print for a sketch, worked out from the model's facts.
import ./model { Fact, Way, World }
import ./sketches { Sketch, keys }

// A paragraph of the report. `combinations` are to be summarized on a line below its headline.
pub data Paragraph {
  part: Size,
  headline: Text,
  combinations: List<Size> = [],
  example: Size = 0,
  left_open: Size? = none,
  details: List<Text> = [],
}

// `facts` and `left_open` have a list for each of the worlds.
data Study {
  sketch: Sketch,
  worlds: List<World>,
  facts: List<List<Fact>>,
  left_open: List<List<Size>>,
}

fn Study.where_any(self, is_wanted: fn(Fact) -> Bool) -> List<Size> {
  indexes: List<Size> = List.filled_by(@worlds.size, index => index)
  indexes.filter(index => @facts[index].any(fact => is_wanted(fact)))
}

fn names(buttons: [Size]) -> Text { buttons.map(button => "b{button}").join(", ") }

pub fn formula_for(world: World) -> Text {
  List.filled_by(3, n => if world.values[n] { "c{n}" } else { "not c{n}" }).join(" and ")
}

fn presses_line(way: Way) -> Text {
  if way.keys.is_empty() {
    return "presses: none, since the highlight starts on b{way.start}"
  }

  "presses: {way.keys.map(key => keys[key]).join(" ")}, starting on b{way.start}"
}

fn Study.layer_of(self, part: Size) -> Size { @worlds[0].layer_of(part) }

// The first of the combinations in which the part's dialog isn't left open, or else the first of
// all.
fn Study.example_of(self, part: Size, combinations: [Size]) -> Size {
  combinations.first_where(index => not @left_open[index].has(@layer_of(part))) else combinations[0]
}

fn Study.with_example(self, paragraph: Paragraph) -> Paragraph {
  if paragraph.combinations.is_empty() { return paragraph }

  example = @example_of(paragraph.part, paragraph.combinations)
  left_open = @left_open[example].first_where(dialog => dialog == @layer_of(paragraph.part))
  Paragraph { ..paragraph, example, left_open }
}

fn Study.hidden_target(self, world: World, owner: Size, key: Str, targets: [Text]) -> Paragraph {
  here = @layer_of(owner)
  reasons = targets.map(name => {
    if name.strip_prefix("@open ") is some(dialog) { return "{dialog} (hidden)" }
    if name.strip_prefix("@close to ") is some(behind) {
      return "{behind} ({world.obstacle(behind, here) else panic("it isn't available")})"
    }

    there = @layer_of(@sketch.parts.find_where(part => part.name == name) else panic("it exists"))
    if there < here { return "{name} (behind the dialog layer{here})" }
    if there > here { "{name} (in the closed dialog layer{there})" } else { "{name} (hidden)" }
  })

  Paragraph { part: owner, headline: "hidden target: {key} is aimed at {reasons.join(" or ")}" }
}

// Returns none for the facts whose buttons may share a paragraph.
fn Study.paragraph_for(self, world: World, fact: Fact) -> Paragraph? {
  match fact {
    :too_far(button, way) => {
      budget = (try @sketch.parts[button].budget).with_noun("press", "presses")
      headline = "too far: b{button} takes more than {budget}"
      Paragraph { part: button, headline, details: [presses_line(way)] }
    }
    :trap(region, way) => Paragraph {
      part: region[0],
      headline: "trap: the region around b{region[0]} has no exit",
      details: [presses_line(way), "region: {names(region)}"],
    }
    :empty(layer, way) => Paragraph {
      part: layer,
      headline: "vanishing selection: layer{layer} has no button to highlight",
      details: if way is some(found) { [presses_line(found)] } else { [] },
    }
    :misaimed(owner, key) => @hidden_target(world, owner, key, @sketch.parts[owner].overrides[key])
    :misaimed_start(layer) => @hidden_target(world, layer, "start", @sketch.parts[layer].start)
    :takes(_, _) | :unreachable(_) | :vanishes(_, _) => none
  }
}

// Facts with the same line and headline are one paragraph, whose details are the example's.
fn Study.single_problems(self) -> List<Paragraph> {
  var found = Map<(Size, Text), Map<Size, Paragraph>>()
  for index, facts in @facts {
    for paragraph in facts.filter_map(fact => @paragraph_for(@worlds[index], fact)) {
      _ = found
        .get_or_insert((paragraph.part, paragraph.headline), Map())
        .get_or_insert(index, paragraph)
    }
  }

  found.map(((part, _), seen) => Paragraph {
    ..seen[@example_of(part, seen.keys())],
    combinations: seen.keys(),
  })
}

fn Study.unreachable_in(self, button: Size) -> List<Size> {
  @where_any(fact => fact == :unreachable(button))
}

fn Study.reached_in(self, button: Size) -> List<Size> {
  @where_any(fact => fact is :takes(which, _) and which == button)
}

fn Study.is_never_in_front(self, button: Size) -> Bool {
  @reached_in(button).is_empty() and not model.is_shown_left_open(@worlds, @left_open, button)
}

fn Study.out_of_reach(self, group: [Size]) -> List<Paragraph> {
  group
    .filter(button => @unreachable_in(button).size > 0 or @is_never_in_front(button))
    .group_by(button => @unreachable_in(button))
    .map((combinations, buttons) => {
      why = if combinations.is_empty() {
        "every combination hides or covers"
      } else {
        "no presses lead to"
      }

      Paragraph { part: buttons[0], headline: "unreachable: {why} {names(buttons)}", combinations }
    })
}

fn Study.vanishes_in(self, button: Size) -> List<Size> {
  @where_any(fact => fact is :vanishes(which, _) and which == button)
}

fn Study.way_to_vanishing(self, button: Size) -> Way {
  @facts[@example_of(button, @vanishes_in(button))].filter_map(fact => match fact {
    :vanishes(which, way) if which == button => some(way)
    else => none
  })[0]
}

// The fewest changes that lose a button, from its example.
fn Study.changes_that_lose(self, button: Size) -> List<Text> {
  before = @worlds[@example_of(button, @vanishes_in(button))]
  @worlds
    .filter(after => before.can_become(after) and after.loses(button))
    .map(
      after => [0, 1, 2]
        .filter(n => after.values[n] != before.values[n])
        .map(n => "c{n} turns {if after.values[n] { "on" } else { "off" }}")
    )
    .sorted_by(changes => changes.size)[0]
}

fn Study.vanishing(self, group: [Size]) -> List<Paragraph> {
  group
    .filter(button => @vanishes_in(button).size > 0)
    .group_by(button => (@vanishes_in(button), @changes_that_lose(button)))
    .map(((combinations, changes), buttons) => Paragraph {
      part: buttons[0],
      headline: "vanishing selection: {names(buttons)} can be hidden with no fallback in view",
      combinations,
      details: [presses_line(@way_to_vanishing(buttons[0])), "then: {changes.join(" and ")}"],
    })
}

fn Study.press_count(self, button: Size) -> Paragraph {
  combinations = @reached_in(button)
  counts = @facts.flat_map(facts => facts.filter_map(fact => match fact {
    :takes(which, presses) if which == button => some(presses)
    else => none
  }))

  (some(fewest), some(most)) = (counts.min(), counts.max())
    else return Paragraph { part: button, headline: "press count: b{button} is never reached" }

  worst = @worlds[@where_any(fact => fact == :takes(button, most))[0]]
  from = if fewest < most { "{fewest} to " } else { "" }
  Paragraph {
    part: button,
    headline: "press count: b{button} takes {from}{most.with_noun("press", "presses")}",
    combinations,
    details: ["worst case: {formula_for(worst)}", presses_line(worst.ways()[button])],
  }
}

// The problems are in no particular order.
pub data Report { problems: List<Paragraph>, press_counts: List<Paragraph> }

pub fn report_for(sketch: Sketch) -> Report {
  worlds = model.worlds_of(sketch)
  study = Study {
    sketch,
    worlds,
    facts: model.facts_in(worlds),
    left_open: model.left_open_in(worlds),
  }

  buttons = worlds[0].buttons()
  var problems = study.single_problems()
  for _, group in buttons.group_by(button => worlds[0].lineage(button)[1]) {
    problems += study.out_of_reach(group) + study.vanishing(group)
  }

  Report {
    problems: problems.map(problem => study.with_example(problem)),
    press_counts: buttons.map(button => study.press_count(button)),
  }
}
