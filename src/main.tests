// These tests run the real main on a simulated machine.
import server/scenarios { CommandResult, run_command, write_file }

fn with_tool(scene: fn()) { scenarios.run(main, autostart: false, scene) }

fn refusal(message: Str) -> CommandResult {
  CommandResult { exit_code: 2, stderr: "straighten: {message}\n" }
}

const straight = "# %% [1]\na = 1\n# %% [2]\nb = a\n"

test "a notebook comes from a file or from standard input" with scenarios {
  with_tool(() => {
    write_file("in.py", straight)
    expect run_command("in.py") == CommandResult { stdout: straight }
    expect run_command(each("", "-"), input: straight) == CommandResult { stdout: straight }
  })
}

test "input that can't be read is refused" with scenarios {
  with_tool(() => {
    expect run_command("x") == refusal("\"x\": no such file or folder")
    write_file("latin.py", concat(["# %% [1]\n# caf", [u8(0xe9)]]))
    expect run_command("latin.py") == refusal("line 2: the text isn't UTF-8")
    expect run_command("", input: "a = 1\n")
      == refusal("line 1: no cells: each begins with a line such as `# %% [3]`")
  })
}

const header = "# Sales\nimport math\n\n"
const total = "# %% [markdown]\n# The total.\n\n# %% [3]\ntotal = math.ceil(price * 2)\n\n"
const price = "# %% [markdown]\n# The price.\n\n# %% [2]\nprice = 4.2  # each\n\n"
const footer = "# %% [markdown]\n# The end.\n"

test "cells move with their prose, between the header and the footer" with scenarios {
  with_tool(() => {
    expect run_command("", input: header + total + price + footer)
      == CommandResult { stdout: header + price + total + footer }
  })
}

test "a notebook that works isn't rearranged, whatever order it ran in" with scenarios {
  text = "# %% [3]\na = 1\n# %% [9]\nprint(a)\n# %% [1]\na = 2\n# %% [2]\nprint(a)"
  with_tool(() => {
    expect run_command("", input: text) == CommandResult { stdout: text }
  })
}

test "a builtin, or a name from the header, is read before a cell replaces it" with scenarios {
  name = each("sum", "math")
  replaces = "# %% [2]\n{name} = 1\n"
  reads = "# %% [1]\nprint({name})\n"
  with_tool(() => {
    expect run_command("", input: header + replaces + reads).stdout == header + reads + replaces
  })
}

test "code that can't be followed is refused, with its line" with scenarios {
  with_tool(() => {
    expect run_command("", input: header + price + "# %% [4]\na = 1\nfor b in c:\n  a = b\n")
      == refusal("line 12: `for` isn't supported, only simple assignments, imports and expressions")
    expect run_command("", input: "\u{FEFF}\na = (\n" + price)
      == refusal("line 2: `(` is never closed")
  })
}
