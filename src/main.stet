// The command line. Only this module reads files or prints.
import cli
import io
import system { Stdout }
import ./check_report
import ./combination_search
import ./conditions { Combination }
import ./formula_parser
import ./graph_report
import ./parser
import ./screen { Screen }
import ./survey

// Checks that a television screen can be used with a remote control.
type Command =
  | check(files: Files)                  // report problems, and exit with 1 if there are any
  | graph(file: cli.File, GraphOptions)  // print where each key leads from each button

type Files = List<cli.File> where it.size > 0

data GraphOptions {
  when: Text?,  // show only the combinations in which this holds
}

Command is cli.Cli
GraphOptions is cli.Cli { when as "--when FORMULA" }

type BadInput { message: Text }

const exit_clean: u8 = 0
const exit_problems: u8 = 1
const exit_bad_input: u8 = 2
const exit_lost_output: u8 = 101

data Layout { screen: Screen, combinations: List<Combination> }

fn load(file: cli.File) -> Layout {
  claim if succeeds {
    combination_search.lists_allowed(
      result.combinations, result.screen.rule, result.screen.conditions.size,
    )
  }

  text = io.read_text(file.path()) catch e { fail BadInput { message: "{e.unquoted()}" } }
  screen = parser.parse(text.trim_prefix("\u{feff}")) catch e {
    fail BadInput { message: "{file.text()}:{e.line}:{e.column}: {e.message}" }
  }

  combinations = combination_search.allowed(screen.rule, screen.conditions.size)
  if combinations.is_empty() {
    fail BadInput { message: "{file.text()}: no combination of conditions meets every `require`" }
  }

  Layout { screen, combinations }
}

fn Layout.combinations_when(self, formula_text: Str) -> List<Combination> {
  formula = formula_parser.parse(formula_text, @screen.condition_names()) catch e {
    fail BadInput { message: "--when: column {e.column}: {e.message}" }
  }

  chosen = @combinations.filter(combination => formula.holds(combination))
  if chosen.is_empty() {
    fail BadInput { message: "--when: no allowed combination matches" }
  }

  chosen
}

fn print_graphs(file: cli.File, options: GraphOptions) -> u8 {
  layout = load(file)
  chosen = if options.when is some(text) {
    layout.combinations_when(text)
  } else {
    layout.combinations
  }

  for index, combination in chosen {
    if index > 0 { Console.print("") }
    Console.print(graph_report.render(layout.screen, combination).trim_end())
  }

  exit_clean
}

fn refuse(problem: BadInput) -> u8 {
  io.print_error("reachable: {problem.message}")
  exit_bad_input
}

fn check_file(file: cli.File) -> u8 {
  // A file only passes if a survey of every combination that it allows has found nothing.
  claim if succeeds {
    any survey.survey(screen, combinations) returned found {
      combination_search.lists_allowed(combinations, screen.rule, screen.conditions.size)
        and result == if found.findings.is_empty() { exit_clean } else { exit_problems }
    }
  }

  layout = load(file)
  found = survey.survey(layout.screen, layout.combinations)
  Console.print(check_report.render(file.text(), layout.screen, layout.combinations, found))
  if found.findings.is_empty() { exit_clean } else { exit_problems }
}

// A file that can't be read doesn't stop the rest from being checked. The worst code is returned.
fn check_files(files: [cli.File]) -> u8 {
  claim check_file.calls.size == files.size
  claim every check_file(_) returned code { result >= code }
  claim if check_file failed _ { result >= exit_bad_input }

  var worst = exit_clean
  for file in files {
    code = check_file(file) catch e { refuse(e) }
    worst = max(worst, code)
  }

  worst
}

fn run() -> u8 {
  command = cli.read<Command>("reachable") catch e { return cli.report(e) }
  match command {
    :check(files) => check_files(files)
    :graph(file, options) => print_graphs(file, options) catch e { refuse(e) }
  }
}

fn main() -> u8 {
  // Any other code means that all that was printed has been written.
  claim result == exit_lost_output
    or after Console.print(_) returned _ { Stdout.flush returned :done }
  claim run returned result or Stdout.flush returned :failed(_)

  code = run()

  // The runtime only reports lost output if the code is 0.
  if Stdout.flush() is :failed(_) {
    return io.report(exit_lost_output, "reachable: couldn't write to standard output")
  }

  code
}
