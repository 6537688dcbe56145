// Splits a notebook's text into the pieces that move, and joins them again in a new order.

pub const byte_order_mark = "\u{FEFF}"

// A code cell, together with the prose cells directly above it.
pub data Cell {
  text: Str,       // All that moves: the prose, and then the code.
  code: Str,       // The code cell alone, from its marker on.
  line: Int,       // The line of the code cell's marker.
  counter: Size?,  // This is none if the cell never ran.
}

// The header is the text above the first marker, and the footer is the prose below the last code
// cell. Neither of them moves.
pub data Notebook { header: Str, cells: List<Cell>, footer: Str }

// Why a notebook is refused.
pub data Unreadable { line: Int, message: Text }

type Kind = prose | code(Size?)
data Marker { kind: Kind, offset: Size, line: Int }

pub fn decode(bytes: [u8]) -> Str {
  bytes.utf8() else {
    good_lines = bytes.split('\n').list().find_where(line => line.utf8() is none)
      else panic("text that isn't UTF-8 has a line that isn't")
    fail Unreadable { line: good_lines + 1, message: "the text isn't UTF-8" }
  }
}

// Returns what follows the `# %%` on a line, or none if the line isn't a marker.
fn marker_text(line: Str) -> Str? {
  rest = try (line.strip_prefix("# %%") else line.strip_prefix("#%%"))

  // `# %%time` is a magic command that was commented out.
  if rest.get(0) is some(next) and not next.is_space() and next != '[' { return none }
  rest.trim()
}

// Reads the tag that a marker's text begins with. Whatever follows it is a title.
fn parse_tag(text: Str) -> Kind? {
  (tag, some(_)) = (try text.strip_prefix("[")).cut(']') else return none
  match tag.trim() {
    "markdown" | "md" | "raw" => :prose
    "" => :code(none)
    else => :code(try Size.of(try tag.trim().parse_digits(10)))
  }
}

fn find_markers(text: Str) -> List<Marker> {
  body = text.trim_prefix(byte_order_mark)
  var markers = List<Marker>(), offset = text.size - body.size, line = 1
  for content in body.split('\n') {
    if marker_text(content) is some(tag) {
      kind = parse_tag(tag) else fail Unreadable {
        line,
        message: "expected a run counter such as [3], or [ ] or [markdown], after `# %%`",
      }

      markers.push(Marker { kind, offset, line })
    }

    offset += content.size + 1
    line += 1
  }

  markers
}

// The cells' text, one after another.
spec fn joined(cells: [Cell]) -> [u8] { cells.flat_map(cell => cell.text.bytes) }

pub fn parse(text: Str) -> Notebook {
  // Every byte of the file is in exactly one piece.
  claim if succeeds {
    result.header.bytes + joined(result.cells) + result.footer.bytes == text.bytes
  }

  markers = find_markers(text)
  if markers.is_empty() and not text.is_blank() {
    fail Unreadable { line: 1, message: "no cells: each begins with a line such as `# %% [3]`" }
  }

  header_end = markers.first()?.offset else text.size
  header = text[..header_end]
  var cells = List<Cell>(), start = header_end
  for index, marker in markers {
    :code(counter) = marker.kind else continue
    end = markers.get(index + 1)?.offset else text.size
    cells.push(Cell {
      text: text[start..end],
      code: text[marker.offset..end],
      line: marker.line,
      counter,
    })

    start = end
  }

  Notebook { header, cells, footer: text[start..] }
}

// The line break that a cell needs before another can follow it. Only the cell that ends a file can
// lack one.
fn Cell.missing_line_break(self) -> Str {
  claim if @text.ends_with("\n") { result == "" } else { result == "\n" or result == "\r\n" }

  if @text.ends_with("\n") { "" } else if @text.contains("\r\n") { "\r\n" } else { "\n" }
}

// The cells' text in `order`, with nothing between them but a line break that's missing.
spec fn Notebook.laid_out(self, order: [Size]) -> [u8] {
  last = order.last() else return []
  cell = @cells.get(last) else return []
  above = order[..order.size - 1]
  gap = if above.last() is some(index) and @cells.get(index) is some(previous) {
    previous.missing_line_break().bytes
  } else {
    []
  }

  @laid_out(above) + gap + cell.text.bytes
}

// Returns the notebook's text with its cells in `order`, which lists their positions in the file.
pub fn Notebook.render(self, order: [Size]) -> Text {
  claim result.bytes == @header.bytes + @laid_out(order) + @footer.bytes

  var output = copy @header
  for at, index in order {
    if at > 0 { output.add(@cells[order[at - 1]].missing_line_break()) }
    output.add(@cells[index].text)
  }

  output + @footer
}
