// Runs the real main on a simulated machine, for the tests in this folder and in main.tests.
import server/scenarios { CommandResult, run_command }
import ../main

pub fn with_tool(scene: fn()) { scenarios.run(main.main, autostart: false, scene) }

pub fn refusal(message: Str) -> CommandResult {
  CommandResult { exit_code: 2, stderr: "straighten: {message}\n" }
}

// What a run gives if it prints `stdout` and reports these problems.
pub fn answer(stdout: Str, problems: [Str]) -> CommandResult {
  stderr = problems.map(problem => "straighten: {problem}\n").join("")
  CommandResult { exit_code: if problems.is_empty() { 0 } else { 1 }, stdout, stderr }
}

// Expects a run to report these problems, and to put the cells in `order`, or else to leave them as
// they are. A second run has to move nothing, and `--check` to give the result the same exit code.
pub fn expect_run(
  cells: [Str],
  order: [Size]? = none,
  problems: [Str] = [],
  top: Str = "",
  options: Str = "",
) {
  input = top + cells.join("")
  stdout = if order is some(moved) {
    top + moved.map(at => copy cells[at]).join("")
  } else {
    copy input
  }

  expected = answer(stdout, problems)
  expect run_command(options, input: input) == expected
  expect run_command(options, input: stdout).stdout == stdout
  expect run_command("{options} --check", input: stdout).exit_code == expected.exit_code
}

// Expects `--reruns` to make no difference, and the run to end with `exit_code`.
pub fn expect_no_rerun(input: Str, exit_code: u8) {
  for option in ["", "--check"] {
    plain = run_command(option, input: input)
    expect plain.exit_code == exit_code and run_command("--reruns {option}", input: input) == plain
  }
}

pub const header = "# Sales\nimport math\n\n"
pub const total = "# %% [markdown]\n# The total.\n\n# %% [3]\ntotal = math.ceil(price * 2)\n\n"
pub const price = "# %% [markdown]\n# The price.\n\n# %% [2]\nprice = 4.2  # each\n\n"
pub const footer = "# %% [markdown]\n# The end.\n"

pub const sections: List<Text> = [
  "# %% [1]\ndf = \"raw\"\n",
  "# %% [2]\ndf = df.upper()\n",
  "# %% [3]\nopen(\"clean.txt\", \"w\").write(df)\n",
  "# %% [4]\ndf = open(\"clean.txt\").read()\n",
  "# %% [5]\nprint(len(df))\n",
  "# %% [6]\nprint(df[0])\n",
]
