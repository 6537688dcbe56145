// Splits a notebook's text into the pieces that move, and joins them again in a new order.
part notebook_proofs

pub const byte_order_mark = "\u{FEFF}"

// A code cell, together with the prose cells directly above it.
pub data Cell {
  text: Str,       // All that moves: the prose, and then the code.
  code: Str,       // The code cell alone, from its marker on.
  line: Int,       // The line of the code cell's marker.
  counter: Size?,  // This is none if the cell never ran.
  start: Size,     // Where `text` begins in the file.
}

// The header is the text above the first marker, and the footer is the prose below the last code
// cell. Neither of them moves.
pub data Notebook { header: Str, cells: List<Cell>, footer: Str }

// Why a notebook is refused.
pub data Unreadable { line: Int, message: Text }

// A `malformed` marker has no tag that can be read, and a `mistyped` one only looks like a marker.
pub type Kind = prose | code(Size?) | malformed | mistyped
data Marker { kind: Kind, offset: Size, line: Int }

pub fn decode(bytes: [u8]) -> Str {
  bytes.utf8() else {
    good_lines = bytes.split('\n').list().find_where(line => line.utf8() is none)
      else panic("text that isn't UTF-8 has a line that isn't")
    fail Unreadable { line: good_lines + 1, message: "the text isn't UTF-8" }
  }
}

// Returns what follows the `# %%` on a line, or none if the line isn't a marker.
fn marker_text(line: [u8]) -> [u8]? {
  rest = try (line.strip_prefix("# %%") else line.strip_prefix("#%%"))

  // `# %%time` is a magic command that was commented out.
  if rest.get(0) is some(next) and not next.is_space() and next != '[' { return none }
  rest.trim()
}

// Reads the tag that a marker's text begins with. Whatever follows it is a title.
fn parse_tag(text: [u8]) -> Kind? {
  (tag, some(_)) = (try text.strip_prefix("[")).cut(']') else return none
  match tag.trim() {
    "markdown" | "md" | "raw" => :prose
    "" => :code(none)
    else => :code(try Size.of(try tag.trim().parse_digits(10)))
  }
}

// Whether the text has `#`, a run of `%` and `[` at these places, and only blanks before each.
spec fn has_parts_at(text: [u8], hash: Int, from: Int, to: Int, bracket: Int) -> Bool {
  0 <= hash < from < to <= bracket < text.size
    and text[hash] == '#'
    and text[bracket] == '['
    and (every at in from..to { text[at] == '%' })
    and every at in 0..bracket { at == hash or from <= at < to or text[at] is ' ' | '\t' }
}

spec fn looks_like_marker(text: [u8]) -> Bool {
  opaque
  any hash: Int, from: Int, to: Int, bracket: Int {
    has_parts_at(text, hash, from, to, bracket) and to - from >= 2
  }
}

const blanks = ascii_set(" \t")

fn has_marker_shape(text: [u8]) -> Bool {
  claim result == looks_like_marker(text)

  hash = text.skip(0, blanks)
  if text.get(hash) != '#' { return false }

  from = text.skip(hash + 1, blanks)
  to = text.skip(from, "%")
  bracket = text.skip(to, blanks)
  prove if from < to and text.get(bracket) == '[' { has_parts_at(text, hash, from, to, bracket) }
  to - from >= 2 and text.get(bracket) == '['
}

// What the line that `text` begins with says, if it's a marker or looks like one.
fn first_line_kind(text: [u8]) -> Kind? {
  claim match result {
    none => not looks_like_marker(text)
    some(:mistyped) => looks_like_marker(text)
    else => text.starts_with("# %%") or text.starts_with("#%%")
  }

  claim if text.starts_with("# %% ") or text.starts_with("#%% ") {
    result is some(:prose | :code(_) | :malformed)
  }

  line = text[..text.find_or_end('\n')]
  if marker_text(line) is some(rest) { return parse_tag(rest) else :malformed }
  if has_marker_shape(text) { :mistyped } else { none }
}

spec fn begins_line(text: Str, at: Int) -> Bool {
  first = if text.starts_with(byte_order_mark) { byte_order_mark.size } else { 0 }
  first <= at < text.size and (at == first or text.bytes[at - 1] == '\n')
}

// What the marker that begins at the byte `at` says, if one does.
pub spec fn kind_at(text: Str, at: Int) -> Kind? {
  opaque
  if begins_line(text, at) { first_line_kind(text.bytes[at..]) } else { none }
}

pub spec fn line_number(text: Str, at: Int) -> Int {
  if 0 <= at <= text.size { 1 + text.bytes[..at].count(byte => byte == '\n') } else { 0 }
}

// Whether these are all of the markers before the byte `end`, in order.
spec fn are_markers(text: Str, markers: [Marker], end: Int) -> Bool {
  (every marker in markers {
    marker.offset < end
      and marker.offset < text.size
      and kind_at(text, marker.offset) == marker.kind
      and marker.kind is :prose | :code(_)
      and marker.line == line_number(text, marker.offset)
  })
    and (every index in 1..markers.size { markers[index - 1].offset < markers[index].offset })
    and every index in 0..=markers.size {
      from = if index == 0 { 0 } else { markers[index - 1].offset + 1 }
      to = if index == markers.size { end } else { markers[index].offset }
      every at in from..to { kind_at(text, at) is none }
    }
}

fn find_markers(text: Str) -> List<Marker> {
  claim if succeeds { are_markers(text, result, text.size) }
  claim if fails {
    any at in 0..text.size { kind_at(text, at) is some(:malformed | :mistyped) }
  }

  first = if text.starts_with(byte_order_mark) { byte_order_mark.size } else { 0 }
  var markers = List<Marker>(), offset: Size = first, line = 1
  while offset < text.size {
    invariant offset > text.size or line == line_number(text, offset)
    invariant are_markers(text, markers, offset)

    rest = text.bytes[offset..]
    prove kind_at(text, offset) == first_line_kind(rest)
    match first_line_kind(rest) {
      none => {}
      some(:malformed) => fail Unreadable {
        line,
        message: "expected a run counter such as [3], or [ ] or [markdown], after `# %%`",
      }
      some(:mistyped) => fail Unreadable {
        line,
        message: "a mistyped marker: expected exactly `# %%`, at the start of the line",
      }
      some(kind) => markers.push(Marker { kind, offset, line })
    }

    offset += rest.find_or_end('\n') + 1
    line += 1
  }

  markers
}

// The cells' text, one after another.
pub spec fn joined(cells: [Cell]) -> [u8] { cells.flat_map(cell => cell.text.bytes) }

pub spec fn Cell.end(self) -> Int { @start + @text.size }
pub spec fn Cell.code_start(self) -> Int { @end() - @code.size }

// Whether the cell is a run of prose cells in `text` and then one whole code cell, whose code, line
// and counter it has.
pub spec fn Cell.is_part_of(self, text: Str) -> Bool {
  @start <= @code_start() < @end() <= text.size
    and @text.bytes == text.bytes[@start..@end()]
    and @code.bytes == text.bytes[@code_start()..@end()]
    and @line == line_number(text, @code_start())
    and kind_at(text, @start) is not none
    and (every at in @start..@code_start() { kind_at(text, at) is none | some(:prose) })
    and kind_at(text, @code_start()) == :code(@counter)
    and (every at in @code_start() + 1..@end() { kind_at(text, at) is none })
    and (@end() == text.size or kind_at(text, @end()) is not none)
}

// Where the first `count` cells end.
pub spec fn Notebook.end_of(self, count: Int) -> Int {
  if @cells.get(count - 1) is some(cell) { cell.end() } else { @header.size }
}

// Whether the notebook is `text`, cut at the right places.
pub spec fn Notebook.is_split_from(self, text: Str) -> Bool {
  @header.bytes + joined(@cells) + @footer.bytes == text.bytes
    and (every at in 0..@header.size { kind_at(text, at) is none })
    and (every index, cell in @cells { cell.is_part_of(text) and cell.start == @end_of(index) })
    and every at in @end_of(@cells.size)..text.size { kind_at(text, at) is none | some(:prose) }
}

pub fn parse(text: Str) -> Notebook {
  // Every byte of the file is in exactly one piece.
  claim if succeeds {
    result.header.bytes + joined(result.cells) + result.footer.bytes == text.bytes
  }

  claim if succeeds { result.is_split_from(text) }

  // A line that looks like a marker never passes as a comment.
  claim if succeeds {
    every at in 0..text.size {
      if begins_line(text, at) and looks_like_marker(text.bytes[at..]) {
        kind_at(text, at) is some(:prose | :code(_))
      }
    }
  }

  // It's refused only for a marker that's malformed or mistyped, or for having text but no markers.
  claim if fails {
    (any at in 0..text.size { kind_at(text, at) is some(:malformed | :mistyped) })
      or (not text.is_blank() and every at in 0..text.size { kind_at(text, at) is none })
  }

  markers = find_markers(text)
  if markers.is_empty() and not text.is_blank() {
    fail Unreadable { line: 1, message: "no cells: each begins with a line such as `# %% [3]`" }
  }

  header_end = markers.first()?.offset else text.size
  header = text[..header_end]
  var cells = List<Cell>(), start = header_end
  for index, marker in markers {
    spec done = markers.get(index)?.offset else text.size

    invariant start <= done and header.bytes + joined(cells) == text.bytes[..start]
    invariant start == if cells.last() is some(cell) { cell.end() } else { header_end }
    invariant start == text.size or kind_at(text, start) is not none
    invariant every at in start..done { kind_at(text, at) is none | some(:prose) }
    invariant every cell in cells { cell.is_part_of(text) }
    invariant every at, cell in cells {
      cell.start == if at == 0 { header_end } else { cells[at - 1].end() }
    }

    :code(counter) = marker.kind else continue
    end = markers.get(index + 1)?.offset else text.size
    cells.push(Cell {
      text: text[start..end],
      code: text[marker.offset..end],
      line: marker.line,
      counter,
      start,
    })

    start = end
  }

  Notebook { header, cells, footer: text[start..] }
}

// The line break that a cell needs before another can follow it. Only the cell that ends a file can
// lack one.
fn Cell.missing_line_break(self) -> Str {
  claim if @text.ends_with("\n") { result == "" } else { result == "\n" or result == "\r\n" }

  if @text.ends_with("\n") { "" } else if @text.contains("\r\n") { "\r\n" } else { "\n" }
}

// The cells' text in `order`, with nothing between them but a line break that's missing.
pub spec fn Notebook.laid_out(self, order: [Size]) -> [u8] {
  last = order.last() else return []
  cell = @cells.get(last) else return []
  above = order[..order.size - 1]
  gap = if above.last() is some(index) and @cells.get(index) is some(previous) {
    previous.missing_line_break().bytes
  } else {
    []
  }

  @laid_out(above) + gap + cell.text.bytes
}

// Returns the notebook's text with its cells in `order`, which lists their positions in the file.
pub fn Notebook.render(self, order: [Size]) -> Text {
  claim result.bytes == @header.bytes + @laid_out(order) + @footer.bytes

  var output = copy @header
  for at, index in order {
    if at > 0 { output.add(@cells[order[at - 1]].missing_line_break()) }
    output.add(@cells[index].text)
  }

  output + @footer
}

// Whether the bytes `from..to` are any number of prose cells, and then one code cell or its start.
pub spec fn is_passage(text: Str, from: Int, to: Int) -> Bool {
  0 <= from < to <= text.size and kind_at(text, from) is not none and any code in from..to {
    kind_at(text, code) is some(:code(_))
      and (every at in from..code { kind_at(text, at) is none | some(:prose) })
      and every at in code + 1..to { kind_at(text, at) is none }
  }
}
