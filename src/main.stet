// The command line, the files and the exit codes.
import cli
import io
import ./analysis { analyze }
import ./messages { Problem }
import ./notebook { Unreadable }
import ./straighten { check, straighten }

// Reorders a notebook's cells so that it runs from the top as it did for its author.
data Options {
  file: cli.FileOrDash?,  // the notebook (standard input if it's left out)
  out: cli.FileOrDash?,   // save the result here, which may be the notebook itself
  check: Bool,            // write no notebook, but list the links that its present order breaks
  reruns: Bool,           // if only a cell that ran later defines a name, take it as run again
} where not check or out is none, "--check writes no notebook, so it can't go with --out"

Options is cli.Cli { file as "FILE", out as "-o --out FILE" }

const exit_problems: u8 = 1
const exit_failed: u8 = 2

spec fn is_printed(problem: Problem) -> Bool {
  any io.print_error(text) returned _ {
    text == "straighten: line {problem.line}: {problem.message}"
  }
}

fn print_problem(line: Int, message: Str) { io.print_error("straighten: line {line}: {message}") }

// Prints the problems, and returns the exit code.
fn tell(problems: [Problem]) -> u8 {
  claim every problem in problems { is_printed(problem) }
  claim result == if problems.is_empty() { 0 } else { 1 }

  for problem in problems { print_problem(problem.line, problem.message) }

  if problems.is_empty() { 0 } else { exit_problems }
}

fn write(out: Path?, text: Str) {
  claim io.save_or_print.calls.size == 1
  claim before io.save_or_print(path, _) { identical(path, out) }
  claim if succeeds and out is none { io.printed() == text.bytes }

  io.save_or_print(out, add => add(text))
}

fn run(options: Options) -> u8 {
  // A notebook that's refused, or only checked, is never written.
  claim if options.check { io.save_or_print never called }
  claim before io.save_or_print(_, _) { analyze returned _ }
  claim never uses files except [io.reader_or_stdin, io.Reader.read_all, io.save_or_print]
  claim never uses io.save_or_print except [write]
  claim never uses Stdout except [write]
  claim before io.reader_or_stdin(path) { identical(path, options.file?.path()) }

  // What's written is the input, straightened. It's written once, and where `--out` says.
  claim before write(out, written) {
    identical(out, options.out?.path()) and any io.Reader.read_all(_, _) returned contents {
      any straighten(original, allows_reruns) returned straightened {
        original.bytes == contents
          and allows_reruns == options.reruns
          and written == straightened.output
      }
    }
  }

  claim write.calls.size <= 1
  claim if succeeds and not options.check { write returned _ }

  // The user is told of the problems that were found in that input, and the exit code shows it.
  claim if succeeds { last tell returned code and result == code }
  claim before tell(told) {
    any io.Reader.read_all(_, _) returned contents {
      if options.check {
        any check(original, allows_reruns) returned checked {
          original.bytes == contents
            and allows_reruns == options.reruns
            and told == checked.problems
        }
      } else {
        any straighten(original, allows_reruns) returned straightened {
          original.bytes == contents
            and allows_reruns == options.reruns
            and told == straightened.problems
        }
      }
    }
  }

  input = io.reader_or_stdin(options.file?.path()).read_all()
  text = notebook.decode(input)
  if options.check { return tell(check(text, options.reruns).problems) }

  done = straighten(text, options.reruns)
  write(options.out?.path(), done.output)
  tell(done.problems)
}

fn main() -> u8 {
  // The run gets the options that were given, it's all that writes, and its exit code is passed on.
  claim before run(used) {
    any cli.read<Options>(_, _, _, _, _) returned given { identical(used, given) }
  }

  claim never uses files except [run]
  claim every run(_) returned code { result == code }

  // Good options always lead to a run, and one that fails exits with 2.
  claim cli.read<Options> called
  claim after cli.read<Options>(_, _, _, _, _) returned _ { run called }
  claim run never called or run returned _ or result == 2

  options = cli.read<Options>("straighten") catch e { return cli.report(e) }
  run(options) catch e {
    match e {
      Unreadable(why) => {
        print_problem(why.line, why.message)
        exit_failed
      }
      io.Error(why) => io.report(exit_failed, "straighten: {why}")
    }
  }
}
