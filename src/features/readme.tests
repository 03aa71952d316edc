// The example in README.md.
import server/scenarios { run_command, write_file }
import ../main { with_tool }

const readme: Str = embed "../../README.md"
const kitchen: Str = embed "../../examples/kitchen.txt"

// The text as a block of its own in Markdown.
fn as_block(text: Str) -> Text {
  "\n\n{text.lines().map(line => if line.is_empty() { "" } else { "    {line}" }).join("\n")}\n\n"
}

test "the example in README.md runs as it's shown" with scenarios {
  with_tool(() => {
    write_file("kitchen.txt", kitchen)
    run = run_command("kitchen.txt --quantities --svg plan.svg")
    expect run.exit_code == 1
    expect readme.contains(as_block(kitchen)) and readme.contains(as_block(run.stdout))
    expect run_command("-", input: kitchen.replace("421", "412")).exit_code == 0
  })
}
