// The command line, the files and the exit codes.
import cli
import io
import ./analysis { analyze }
import ./hints { Choice }
import ./links { file_order }
import ./notebook { Unreadable }
import ./report
import ./straighten { straighten }

// Reorders a notebook's cells so that it runs from the top as it did for its author.
data Options {
  file: cli.FileOrDash?,  // the notebook (standard input if it's left out)
  out: cli.FileOrDash?,   // save the result here, which may be the notebook itself
  check: Bool,            // write no notebook, but list the links that its present order breaks
} where not check or out is none, "--check writes no notebook, so it can't go with --out"

Options is cli.Cli { file as "FILE", out as "-o --out FILE" }

const exit_problems: u8 = 1
const exit_failed: u8 = 2

fn print_problem(line: Int, message: Str) { io.print_error("straighten: line {line}: {message}") }

fn run(options: Options) -> u8 {
  // A notebook that's refused, or only checked, is never written.
  claim if options.check { io.save_or_print never called }
  claim before io.save_or_print(_, _) { analyze returned _ }
  claim never uses files except [io.reader_or_stdin, io.Reader.read_all, io.save_or_print]

  input = io.reader_or_stdin(options.file?.path()).read_all()
  text = notebook.decode(input)
  problems = if options.check {
    book = notebook.parse(text)
    report.problems(book, analyze(book), Choice { order: file_order(book.cells.size) })
  } else {
    done = straighten(text)
    io.save_or_print(options.out?.path(), add => add(done.output))
    report.problems(done.book, done.found, done.choice)
  }

  for problem in problems { print_problem(problem.line, problem.message) }
  if problems.is_empty() { 0 } else { exit_problems }
}

fn main() -> u8 {
  options = cli.read<Options>("straighten") catch e { return cli.report(e) }
  run(options) catch e {
    match e {
      Unreadable(why) => {
        print_problem(why.line, why.message)
        exit_failed
      }
      io.Error(why) => io.report(exit_failed, "straighten: {why}")
    }
  }
}
