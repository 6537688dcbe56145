// `@` stands for the name that's tried.
table Statement | code: Str                  | reads: Bool | sets: Bool | imports: Bool {
  gets          | "id(@)"                    | true        | false      | false
  calls         | "f()"                      | true        | false      | false
  imported      | "from m import @"          | false       | true       | true
  renamed       | "if id: import m as @"     | false       | true       | true
  assigned      | "@ = 1"                    | false       | true       | false
  local         | "def g(): from m import @" | false       | false      | false
  gets_other    | "id(a)"                    | false       | false      | false
  sets_other    | "a = 1"                    | false       | false      | false
}

type Counter = Size where it < 8
data Drawn { counter: Counter, statement: Statement }

fn text_of(cells: [Drawn], header: Str, name: Str) -> Text {
  code = cells.map(cell => {
    "# %% [{if cell.counter == 0 { " " } else { "{cell.counter}" }}]\n{cell.statement.code}\n"
  })

  "{header}\nf = lambda: @\n{code.join("")}".replace("@", name)
}

// The order and the reports, with the name left out.
fn outcome(
  cells: [Drawn],
  header: Str,
  name: Str,
  allows_reruns: Bool,
) -> (List<Size>, List<Text>) {
  text = text_of(cells, header, name)
  done = straighten(text, allows_reruns)
  problems = done.problems + check(text, allows_reruns).problems
  (done.choice.order, problems.map(each => "{each.line}: {each.message}".replace("`{name}`", "@")))
}

test "a builtin's name is like any other exactly if its one import is above its readers" (
  cells: [Drawn; 4],
  allows_reruns: Bool,
) {
  is_ordinary = allows_reruns
    and cells.count(cell => cell.statement.sets) == 1
    and cells.find_where(cell => cell.statement.imports) is some(at)
    and not cells[..at].any(cell => cell.statement.reads)

  // A name from the header is there before any cell runs, as a builtin is.
  header = if is_ordinary { "" } else { "@ = 0" }
  expect outcome(cells, "", "pow", allows_reruns) == outcome(cells, header, "other", allows_reruns)
}
