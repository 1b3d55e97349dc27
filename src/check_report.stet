// Puts a survey into words.
import ./conditions { Combination }
import ./findings { Finding, Problem, Route }
import ./misses { Miss }
import ./press_counts { PressCount }
import ./screen { Screen }
import ./summary
import ./survey { Survey }

fn list_names(screen: Screen, buttons: [Size]) -> Text {
  buttons.map(button => screen.name_of(button)).join(", ")
}

fn describe_miss(screen: Screen, miss: Miss) -> Text {
  reason = match miss.reason {
    :hidden => "hidden"
    :behind(dialog) => "behind the dialog {screen.layers[dialog].item.name}"
    :in_closed(dialog) => "in the closed dialog {screen.layers[dialog].item.name}"
  }

  "{screen.names[miss.name].text} ({reason})"
}

fn misaimed(screen: Screen, key: Str, missed: [Miss]) -> Text {
  "hidden target: {key} is aimed at {missed.map(miss => describe_miss(screen, miss)).join(" or ")}"
}

fn headline(screen: Screen, problem: Problem) -> Text {
  match problem {
    :unreachable(buttons) => "unreachable: no presses lead to {list_names(screen, buttons)}"
    :never_in_front(buttons) =>
      "unreachable: every combination hides or covers {list_names(screen, buttons)}"
    :trap(buttons) => "trap: the region around {screen.name_of(buttons[0])} has no exit"
    :too_far(button, budget) =>
      "too far: {screen.name_of(button)} takes more than {budget.with_noun("press", "presses")}"
    :misaimed(key) => misaimed(screen, key.press.name, key.missed)
    :misaimed_start(layer) => {
      missed = screen.layers[layer].start.map(name => misses.of_buttons(screen, layer, name))
      misaimed(screen, "start", missed)
    }
    :nothing_to_highlight(layer) =>
      "vanishing selection: {screen.layers[layer].item.name} has no button to highlight"
    :vanishes(buttons, _) =>
      "vanishing selection: {list_names(screen, buttons)} can be hidden with no fallback in view"
  }
}

fn describe_route(screen: Screen, route: Route) -> Text {
  start = screen.name_of(route.start)
  if route.presses.is_empty() { return "none, since the highlight starts on {start}" }

  "{route.presses.map(press => press.name).join(" ")}, starting on {start}"
}

fn describe_change(screen: Screen, before: [Bool], after: [Bool]) -> Text {
  var changes = List<Text>()
  for index, is_on in after {
    if is_on == before[index] { continue }

    changes.push("{screen.conditions[index].name} turns {if is_on { "on" } else { "off" }}")
  }

  changes.join(" and ")
}

// The indented lines below a finding's headline.
fn details(screen: Screen, allowed: [Combination], finding: Finding) -> List<Text> {
  var lines = List<Text>()
  example = finding.example
  if not screen.conditions.is_empty() and finding.combinations.first() is some(first) {
    when = summary.summarize(screen, allowed, finding.combinations)
    lines.push("when: {when.text}")
    if not when.is_exact or example.route is not none {
      lines.push("example: {screen.describe(allowed[first])}")
    }
  }

  if example.left_open is some(dialog) {
    lines.push("left open: {screen.layers[dialog].item.name}")
  }

  if example.route is some(route) { lines.push("presses: {describe_route(screen, route)}") }
  if example.problem is :trap(buttons) { lines.push("region: {list_names(screen, buttons)}") }
  if example.problem is :vanishes(_, after) {
    before = finding.combinations[0]
    lines.push("then: {describe_change(screen, allowed[before], allowed[after])}")
  }

  lines
}

// A headline, and then its details.
fn describe_count(screen: Screen, allowed: [Combination], count: PressCount) -> List<Text> {
  name = screen.name_of(count.button)
  spread = count.spread else return ["press count: {name} is never reached"]
  most = spread.longest.presses.size
  from = if spread.fewest == most { "" } else { "{spread.fewest.with_commas()} to " }

  var lines: List<Text> = ["press count: {name} takes {from}{most.with_noun("press", "presses")}"]
  if not screen.conditions.is_empty() {
    lines.push("reached: {summary.summarize(screen, allowed, count.reached_in).text}")
    lines.push("worst case: {screen.describe(allowed[spread.worst_combination])}")
  }

  lines.push("presses: {describe_route(screen, spread.longest)}")
  lines
}

fn paragraph(file_name: Str, line: Int, lines: [Text]) -> Text {
  "{file_name}:{line}: {lines.join("\n  ")}\n"
}

pub fn render(file_name: Str, screen: Screen, allowed: [Combination], survey: Survey) -> Text {
  var report = ""
  for finding in survey.findings {
    problem = finding.example.problem
    lines = [headline(screen, problem)] + details(screen, allowed, finding)
    report += paragraph(file_name, problem.line(screen), lines)
  }

  for count in survey.press_counts {
    line = screen.buttons[count.button].item.line
    report += paragraph(file_name, line, describe_count(screen, allowed, count))
  }

  problems = survey.findings.size.with_noun("problem")
  buttons = screen.buttons.size.with_noun("button")
  report + "{file_name}: {problems} in {buttons} and {allowed.size.with_noun("combination")}"
}
