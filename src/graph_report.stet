// Prints a movement graph as a table, with a row for each button that's shown.
import unicode
import ./movement { Move }
import ./routes { Routes }
import ./scene { Scene }
import ./screen { Press, Screen }

fn name_or_nothing(screen: Screen, button: Size?) -> Str {
  screen.name_of(button else return "(nothing)")
}

fn cell(screen: Screen, move: Move) -> Text {
  match move {
    :stay => "."
    :focus(to) => screen.name_of(to)
    :close(to) => "@close:{name_or_nothing(screen, to)}"
    :open(to) => "@open:{screen.name_of(to)}"
    :close_to_opener => "@close:(opener)"
    :leave => "@leave"
    :misaimed(_) => "!"
  }
}

pub fn render(screen: Screen, combination: [Bool]) -> Text {
  scene = Scene(screen, combination)
  graph = movement.derive(scene)
  routes = Routes(graph)

  titles: List<Text> = ["button", "presses"]
  var rows: List<List<Text>> = [titles + Press.all.map(press => "{press.name}")]
  for button, rect in scene.rects {
    if rect is none { continue }

    count = routes.count_to(button).map(presses => "{presses}") else "-"
    row: List<Text> = [screen.name_of(button), count]
    rows.push(row + graph.moves[button].map(move => cell(screen, move)))
  }

  when = if combination.is_empty() { "" } else { " when {screen.describe(combination)}" }
  "{screen.name()} starts on {name_or_nothing(screen, graph.start)}{when}\n"
    + unicode.format_table(rows, [])
}
