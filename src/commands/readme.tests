// The examples in README.md run as they're shown.
import server/scenarios
import ../main { run_tool }

const readme: [u8] = embed "../../README.md"
const examples = embed "../../examples/"

// Whether README.md has the text as a whole block of its own.
fn is_shown(text: Str) -> Bool {
  readme.contains("\n\n{text.lines().map(line => "    {line}\n").join("")}\n")
}

test "README.md shows each layout, its command and its whole output" with scenarios {
  (command, name) = each(("check", "films.tv"), ("graph", "films.tv"), ("check", "stuck.tv"))
  (_, bytes) = examples.first_where(example => example.0 == name) else panic("it's an example")
  layout = bytes.utf8() else panic("an example is text")
  line = "{command} examples/{name}"
  expect is_shown(layout) and readme.contains("out/reachable {line}")
  expect is_shown(run_tool(line, [("examples/{name}", layout)]).stdout)
}
