// The command line. Only this module reads files or prints.
import cli
import io
import ./conditions { Combination }
import ./formula_parser
import ./graph_report
import ./parser
import ./screen { Screen }

// Checks that a television screen can be used with a remote control.
type Command =
  | graph(file: cli.File, GraphOptions)  // print where each key leads from each button

data GraphOptions {
  when: Text?,  // show only the combinations in which this holds
}

Command is cli.Cli
GraphOptions is cli.Cli { when as "--when FORMULA" }

type BadInput { message: Text }

const exit_clean: u8 = 0
const exit_bad_input: u8 = 2

data Layout { screen: Screen, combinations: List<Combination> }

fn load(file: cli.File) -> Layout {
  text = io.read_text(file.path()) catch e { fail BadInput { message: "{e.unquoted()}" } }
  screen = parser.parse(text.trim_prefix("\u{feff}")) catch e {
    fail BadInput { message: "{file.text()}:{e.line}:{e.column}: {e.message}" }
  }

  combinations = conditions.allowed(screen.rule, screen.conditions.size)
  if combinations.is_empty() {
    fail BadInput { message: "{file.text()}: no combination of conditions meets every `require`" }
  }

  Layout { screen, combinations }
}

fn Layout.combinations_when(self, formula_text: Str) -> List<Combination> {
  formula = formula_parser.parse(formula_text, @screen.condition_names()) catch e {
    fail BadInput { message: "--when: column {e.column}: {e.message}" }
  }

  chosen = @combinations.filter(combination => formula.holds(combination))
  if chosen.is_empty() {
    fail BadInput { message: "--when: no allowed combination matches" }
  }

  chosen
}

fn print_graphs(file: cli.File, options: GraphOptions) -> u8 {
  layout = load(file)
  chosen = if options.when is some(text) {
    layout.combinations_when(text)
  } else {
    layout.combinations
  }

  for index, combination in chosen {
    if index > 0 { Console.print("") }
    Console.print(graph_report.render(layout.screen, combination).trim_end())
  }

  exit_clean
}

fn refuse(problem: BadInput) -> u8 {
  io.print_error("reachable: {problem.message}")
  exit_bad_input
}

fn main() -> u8 {
  command = cli.read<Command>("reachable") catch e { return cli.report(e) }
  match command {
    :graph(file, options) => print_graphs(file, options) catch e { refuse(e) }
  }
}
