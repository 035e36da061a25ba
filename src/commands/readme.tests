// The example in README.md runs as it's shown.
import server/scenarios { run_command }
import ../main { with_tool }

const readme: Str = embed "../../README.md"
const station: Str = embed "../../examples/station.layout"

fn is_shown(text: Str) -> Bool {
  indented = text.lines().map(line => if line.is_empty() { "\n" } else { "    {line}\n" })
  readme.contains("\n\n{indented.join("")}\n")
}

test "README.md shows the example, and all that each command prints of it" with scenarios {
  with_tool(() => {
    checked = run_command("check -", input: station)
    fixed = run_command("fix -", input: station)
    rechecked = run_command("check -", input: fixed.stdout)
    expect (checked.exit_code, fixed.exit_code, rechecked.exit_code) == (1, 0, 0)
    for text in [checked.stdout, fixed.stderr, fixed.stdout, rechecked.stdout] {
      expect is_shown(text)
    }

    expect is_shown(station)
  })
}
