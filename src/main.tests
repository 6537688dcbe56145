// Tests how the command reads and saves. end_to_end/ tests what it makes of a notebook.
import server/scenarios { CommandResult, check_all_or_nothing, read_file, run_command, write_file }
import ./end_to_end/helpers { header, price, refusal, total, with_tool }

const straight = "# %% [1]\na = 1\n# %% [2]\nb = a\n"

test "a notebook comes from a file or from standard input" with scenarios {
  with_tool(() => {
    write_file("in.py", straight)
    expect run_command("in.py") == CommandResult { stdout: straight }
    expect run_command(each("", "-"), input: straight) == CommandResult { stdout: straight }
  })
}

test "input that can't be read is refused" with scenarios {
  with_tool(() => {
    expect run_command("x") == refusal("\"x\": no such file or folder")
    write_file("latin.py", concat(["# %% [1]\n# caf", [u8(0xe9)]]))
    expect run_command("latin.py") == refusal("line 2: the text isn't UTF-8")
    expect run_command("", input: "a = 1\n")
      == refusal("line 1: no cells: each begins with a line such as `# %% [3]`")
  })
}

test "--out saves to another file, or in place" with scenarios {
  out = each("out.py", "in.py")
  with_tool(() => {
    write_file("in.py", header + total + price)
    expect run_command("in.py -o {out}") == CommandResult {}
    expect read_file(out) == header + price + total
  })
}

test "a notebook that's straightened in place passes --check, and then stays as it is"
    with scenarios {
  (title, end) = ("# Sales\n\n", "# %% [md]\n# The end.\n")
  reads = "# %% [markdown]\n# The total.\n\n# %% [2]\ntotal = price * 2\n\n"
  sets = "# %% [1]\nprice = 40\n\n"
  with_tool(() => {
    write_file("sales.py", title + reads + sets + end)
    expect run_command("sales.py -o sales.py") == CommandResult {}
    expect run_command("--check sales.py") == CommandResult {}
    expect run_command("sales.py") == CommandResult { stdout: title + sets + reads + end }
  })
}

test "a byte-order mark and CR LF line breaks come back as they were" with scenarios {
  with_tool(() => {
    expect run_command("-", input: "\u{FEFF}# %% [2]\r\nb = a\r\n# %% [1]\r\na = 1")
      == CommandResult { stdout: "\u{FEFF}# %% [1]\r\na = 1\r\n# %% [2]\r\nb = a\r\n" }
  })
}

test "an empty notebook comes back empty" with scenarios {
  with_tool(() => { expect run_command("", input: "") == CommandResult {} })
}

test "a notebook that's refused is left as it was" with scenarios {
  text = total + price + "# %% [4]\nglobal price\n"
  with_tool(() => {
    write_file("in.py", text)
    expect run_command("in.py -o in.py").exit_code == 2
    expect read_file("in.py") == text
  })
}

test "whatever fails, a notebook saved in place is the old one or the new one" with scenarios {
  with_tool(() => {
    write_file("in.py", header + total + price)
    check_all_or_nothing("in.py -o in.py")
  })
}
