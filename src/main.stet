// The command line, the files and the exit codes.
import cli
import io
import system
import ./analysis { analyze }
import ./notebook { Unreadable }
import ./order

// Reorders a notebook's cells so that it runs from the top as it did for its author.
data Options {
  file: cli.FileOrDash?,  // the notebook (standard input if it's left out)
}

Options is cli.Cli { file as "FILE" }

const exit_failed: u8 = 2

fn run(options: Options) -> u8 {
  input = io.reader_or_stdin(options.file?.path()).read_all()
  book = notebook.parse(notebook.decode(input))
  found = analyze(book)
  io.write_stdout(book.render(order.choose(found.cells, found.links)))
  0
}

fn main() -> u8 {
  options = cli.read<Options>("straighten") catch e { return cli.report(e) }
  run(options) catch e {
    match e {
      Unreadable(why) => {
        io.report(exit_failed, "straighten: line {why.line}: {system.unquoted_line(why.message)}")
      }
      io.Error(why) => io.report(exit_failed, "straighten: {why}")
    }
  }
}
