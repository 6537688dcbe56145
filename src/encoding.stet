// Finds a comment that a new order puts where Python looks for the file's encoding (PEP 263).
import ./links { file_order }
import ./notebook { Cell, Notebook, byte_order_mark }

const indents = ascii_set(" \t\u{c}")
const blanks = ascii_set(" \t")
const name_bytes = ascii_set_where(c => c.is_digit() or c.is_letter() or c is '-' | '_' | '.')

// Python looks at line 2 only if line 1 is a plain comment, or is blank.
type Role = plain | encoding | code

// `number` is its line in the input.
data Line { number: Int, role: Role }

fn names_encoding(comment: [u8]) -> Bool {
  var rest = comment
  while rest.cut_bytes("coding") is (_, some(after)) {
    rest = after
    if rest is not [':' | '=', ..] { continue }
    if rest.get(rest.skip(1, blanks)) is some(byte) and name_bytes.has(byte) { return true }
  }

  false
}

fn role_of(line: Str) -> Role {
  match line.get(line.skip(0, indents)) {
    none => :plain
    some('#') => if names_encoding(line) { :encoding } else { :plain }
    else => :code
  }
}

// The first two lines, as Python counts them. To it, a lone carriage return ends one too.
fn top_lines(text: Str, first_number: Int) -> List<Line> {
  var lines = List<Line>()
  for at, whole in text.lines().first_items(2) {
    for part in whole.split('\r') {
      if lines.size < 2 {
        lines.push(Line { number: first_number + at, role: role_of(part) })
      }
    }
  }

  lines
}

fn top_of(cell: Cell) -> List<Line> {
  prose = cell.text[..cell.text.size - cell.code.size]
  top_lines(cell.text, cell.line - prose.count("\n"))
}

// If this is false, no order moves such a comment.
pub fn has_candidate(book: Notebook) -> Bool {
  book.cells.any(cell => cell.text.contains("coding"))
}

// Returns the line of the comment that names the encoding in `order`, if it came from lower down.
pub fn find_moved_comment(book: Notebook, order: [Size]) -> Int? {
  if order == file_order(book.cells.size) or not has_candidate(book) { return none }

  top = top_lines(book.header.trim_prefix(byte_order_mark), 1)
    + order.first_items(2).flat_map(cell => top_of(book.cells[cell]))
  line = try top.first_items(2).first_where(line => line.role is not :plain)
  if line.role is :encoding and line.number > 2 { line.number } else { none }
}
