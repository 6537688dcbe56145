// Nests statements by their indentation, and refuses any that Python would.
import ./expressions { find_outside_lambdas }
import ./tokens { Indent, Rejected, Statement, Token }

// A line such as `if a:`, without its colon, and the block that it opens. A simple statement is a
// clause with no body. `offset` is where its line begins.
pub data Clause { offset: Size, head: [Token], body: List<Clause> = [] }

pub const opening_keywords: List<Text> = [
  "class", "def", "elif", "else", "except", "finally", "for", "if", "try", "while", "with",
]

// Python's own limit.
const max_levels = 99

// Returns the position of the colon that opens a block, if the statement has one.
fn opening_colon(statement: Statement) -> Size? {
  match statement.tokens {
    [:word(word), ..] if opening_keywords.has(word) => {
      find_outside_lambdas(statement.tokens, ":")
        else fail Rejected { offset: statement.offset, message: "expected `:` after `{word}`" }
    }
    [:word(_), .., :symbol(":")] => statement.tokens.size - 1
    else => none
  }
}

// Reads the clause at `at`, which begins a line, and the statements that follow it on that line.
fn read_line(statements: [Statement], edit at: Size, indent: Indent, level: Int) -> List<Clause> {
  first = statements[at]
  offset = first.offset
  colon = opening_colon(first)
  rest = if colon is some(end) { first.tokens[end + 1..] } else { first.tokens[..] }
  var simple = List<Clause>()
  if not rest.is_empty() { simple.push(Clause { offset, head: rest }) }

  at += 1
  while at < statements.size and statements[at].indent is none {
    simple.push(Clause { offset, head: statements[at].tokens })
    at += 1
  }

  head = first.tokens[..colon else return simple]
  if not simple.is_empty() { return [Clause { offset, head, body: simple }] }

  next = statements.get(at) else fail Rejected {
    offset,
    message: "expected an indented block below this, in the same cell",
  }

  inner = next.indent else panic("the line's other statements were read")
  if not inner.is_deeper_than(indent) {
    fail Rejected { offset: next.offset, message: "expected an indented block", opened: offset }
  }

  if level == max_levels {
    fail Rejected { offset: next.offset, message: "blocks are nested too deeply" }
  }

  [Clause { offset, head, body: read_block(statements, edit at, inner, level + 1) }]
}

// Reads the lines from `at` on, up to one that's indented less than `indent`.
fn read_block(statements: [Statement], edit at: Size, indent: Indent, level: Int) -> List<Clause> {
  var clauses = List<Clause>()
  while statements.get(at)?.indent is some(found) and not indent.is_deeper_than(found) {
    if found != indent {
      message = if clauses.is_empty() {
        "unexpected indentation: a block can't carry on from another cell"
      } else {
        "this line's indentation matches no block that's open"
      }

      fail Rejected { offset: statements[at].offset, message }
    }

    clauses.append(read_line(statements, edit at, indent, level))
  }

  clauses
}

pub fn nest(statements: [Statement]) -> List<Clause> {
  var at: Size = 0
  clauses = read_block(statements, edit at, Indent {}, 0)
  if at != statements.size { panic("no line is indented less than the top level") }
  clauses
}
