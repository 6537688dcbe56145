// Builds cells for the tests of several modules.
import ./links { Summary }

fn names(list: Str) -> List<Text> { list.words().map(word => copy word) }

// Builds a cell from a line such as `a b = c`, which sets a and b and reads c.
pub fn cell(counter: Size?, line: Str) -> Summary {
  (writes, reads) = line.cut('=')
  Summary { counter, reads: names(reads else ""), writes: names(writes) }
}
