// relief FILE
import cli
import io
import system
import ./input

// Decides where to store relief supplies before knowing which disaster will come.
data Options {
  file: cli.FileOrDash,  // the problem, as JSON, or - for standard input
}

Options is cli.Cli { file as "FILE" }

fn report_error(exit_code: u8, message: Str) -> u8 {
  io.report(exit_code, "relief: {system.unquoted_line(message)}")
}

fn main() -> u8 {
  options = cli.read<Options>("relief") catch e { return cli.report(e) }
  source = io.reader_or_stdin(options.file.path()).read_all() catch e {
    return report_error(2, "{e}")
  }

  problem = input.read_problem(source) catch e { return report_error(2, e.message) }
  Console.print("{problem.depots.size} depots, {problem.scenarios.size} scenarios")
  0
}
