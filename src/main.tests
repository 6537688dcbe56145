// These tests run the real main on a simulated machine.
import server/scenarios { CommandResult, run_command, write_file }

fn with_tool(scene: fn()) { scenarios.run(main, autostart: false, scene) }

fn refusal(message: Str) -> CommandResult {
  CommandResult { exit_code: 2, stderr: "straighten: {message}\n" }
}

const straight = "# %% [1]\na = 1\n# %% [2]\nb = a\n"

test "a notebook comes from a file or from standard input" with scenarios {
  with_tool(() => {
    write_file("in.py", straight)
    expect run_command("in.py") == CommandResult { stdout: straight }
    expect run_command(each("", "-"), input: straight) == CommandResult { stdout: straight }
  })
}

test "input that can't be read is refused" with scenarios {
  with_tool(() => {
    expect run_command("x") == refusal("\"x\": no such file or folder")
    write_file("latin.py", concat(["# %% [1]\n# caf", [u8(0xe9)]]))
    expect run_command("latin.py") == refusal("line 2: the text isn't UTF-8")
    expect run_command("", input: "a = 1\n")
      == refusal("line 1: no cells: each begins with a line such as `# %% [3]`")
  })
}
