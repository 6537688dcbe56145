// The command line, the files and the exit codes.
import cli
import io
import ./analysis { analyze }
import ./notebook { Unreadable }
import ./order { choose_order }
import ./report

// Reorders a notebook's cells so that it runs from the top as it did for its author.
data Options {
  file: cli.FileOrDash?,  // the notebook (standard input if it's left out)
}

Options is cli.Cli { file as "FILE" }

const exit_problems: u8 = 1
const exit_failed: u8 = 2

fn print_problem(line: Int, message: Str) { io.print_error("straighten: line {line}: {message}") }

fn run(options: Options) -> u8 {
  input = io.reader_or_stdin(options.file?.path()).read_all()
  book = notebook.parse(notebook.decode(input))
  found = analyze(book)
  order = choose_order(found.cells, found.links)
  io.write_stdout(book.render(order))

  problems = report.problems(book, found, order)
  for problem in problems { print_problem(problem.line, problem.message) }
  if problems.is_empty() { 0 } else { exit_problems }
}

fn main() -> u8 {
  options = cli.read<Options>("straighten") catch e { return cli.report(e) }
  run(options) catch e {
    match e {
      Unreadable(why) => {
        print_problem(why.line, why.message)
        exit_failed
      }
      io.Error(why) => io.report(exit_failed, "straighten: {why}")
    }
  }
}
