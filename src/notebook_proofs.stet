// Proves what the output is like, given that the text was cut at the right places. None of this
// runs.
part of notebook

// Only the last cell can lack a line break, so none is added if the cells keep their order.
pub proof fn file_order_changes_nothing(book: Notebook, text: Str, order: [Size]) {
  require book.is_split_from(text), order.size <= book.cells.size
  require every at, index in order { index == at }
  claim book.laid_out(order) == joined(book.cells[..order.size])

  if order.size > 0 {
    file_order_changes_nothing(book, text, order[..order.size - 1])
  }

  if order.size > 1 {
    spec previous = book.cells[order.size - 2]

    // A marker follows it, and a marker begins a line.
    prove previous.text.ends_with("\n")
  }
}

proof fn some_cell_has(book: Notebook, count: Int, at: Int) {
  require 0 <= count <= book.cells.size, book.header.size <= at < book.end_of(count)
  require every index, cell in book.cells { cell.start == book.end_of(index) }
  claim any index in 0..count { book.cells[index].start <= at < book.cells[index].end() }

  if count > 0 and at < book.cells[count - 1].start { some_cell_has(book, count - 1, at) }
}

proof fn passage_is_in_one_cell(book: Notebook, text: Str, from: Int, to: Int) {
  require book.is_split_from(text), is_passage(text, from, to)
  claim any cell in book.cells { cell.start <= from and to <= cell.end() }

  some_cell_has(book, book.cells.size, from)
}

proof fn is_laid_out_whole(book: Notebook, order: [Size], at: Int) {
  require 0 <= at < order.size, every index in order { index < book.cells.size }

  spec cell = book.cells[order[at]]
  spec end = book.laid_out(order[..at + 1]).size
  claim cell.text.size <= end <= book.laid_out(order).size
  claim book.laid_out(order)[end - cell.text.size..end] == cell.text.bytes

  if at < order.size - 1 { is_laid_out_whole(book, order[..order.size - 1], at) }
}

pub proof fn passage_stays_whole(
  book: Notebook,
  text: Str,
  order: [Size],
  output: [u8],
  from: Int,
  to: Int,
) {
  require book.is_split_from(text), is_passage(text, from, to)
  require every index in order { index < book.cells.size }
  require every index in 0..book.cells.size {
    any at in 0..order.size { order[at] == index }
  }

  require output == book.header.bytes + book.laid_out(order) + book.footer.bytes
  claim output.contains(text.bytes[from..to])

  passage_is_in_one_cell(book, text, from, to)
  if order.find_where(index => book.cells[index].start <= from and to <= book.cells[index].end())
      is some(at) {
    is_laid_out_whole(book, order, at)
    spec cell = book.cells[order[at]]
    spec begin = book.header.size + book.laid_out(order[..at + 1]).size - cell.text.size
    prove appears_at(output, text.bytes[from..to], begin + from - cell.start)
  }
}
