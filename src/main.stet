// The command line, the files and the exit codes.
import cli
import io
import ./analysis { analyze }
import ./hints { Choice }
import ./links { file_order }
import ./notebook { Unreadable }
import ./report
import ./straighten { straighten }

// Reorders a notebook's cells so that it runs from the top as it did for its author.
data Options {
  file: cli.FileOrDash?,  // the notebook (standard input if it's left out)
  out: cli.FileOrDash?,   // save the result here, which may be the notebook itself
  check: Bool,            // write no notebook, but list the links that its present order breaks
} where not check or out is none, "--check writes no notebook, so it can't go with --out"

Options is cli.Cli { file as "FILE", out as "-o --out FILE" }

const exit_problems: u8 = 1
const exit_failed: u8 = 2

fn print_problem(line: Int, message: Str) { io.print_error("straighten: line {line}: {message}") }

fn write(out: Path?, text: Str) {
  claim io.save_or_print.calls.size == 1
  claim before io.save_or_print(path, _) { identical(path, out) }
  claim if succeeds and out is none { io.printed() == text.bytes }

  io.save_or_print(out, add => add(text))
}

fn run(options: Options) -> u8 {
  // A notebook that's refused, or only checked, is never written.
  claim if options.check { io.save_or_print never called }
  claim before io.save_or_print(_, _) { analyze returned _ }
  claim never uses files except [io.reader_or_stdin, io.Reader.read_all, io.save_or_print]
  claim never uses io.save_or_print except [write]
  claim never uses Stdout except [write]

  // What's written is the input, straightened. It's written once, and where `--out` says.
  claim before write(out, written) {
    identical(out, options.out?.path()) and any io.Reader.read_all(_, _) returned contents {
      any straighten(original) returned straightened {
        original.bytes == contents and written == straightened.output
      }
    }
  }

  claim write.calls.size <= 1
  claim if succeeds and not options.check { write returned _ }

  input = io.reader_or_stdin(options.file?.path()).read_all()
  text = notebook.decode(input)
  problems = if options.check {
    book = notebook.parse(text)
    report.problems(book, analyze(book), Choice { order: file_order(book.cells.size) })
  } else {
    done = straighten(text)
    write(options.out?.path(), done.output)
    report.problems(done.book, done.found, done.choice)
  }

  for problem in problems { print_problem(problem.line, problem.message) }
  if problems.is_empty() { 0 } else { exit_problems }
}

fn main() -> u8 {
  options = cli.read<Options>("straighten") catch e { return cli.report(e) }
  run(options) catch e {
    match e {
      Unreadable(why) => {
        print_problem(why.line, why.message)
        exit_failed
      }
      io.Error(why) => io.report(exit_failed, "straighten: {why}")
    }
  }
}
