// relief [OPTIONS] FILE
import cli
import io
import system
import ./bounds { Bounds }
import ./deadline { Deadline }
import ./idle { has_no_idle_pallet }
import ./input
import ./keeping { releases_nothing_useful }
import ./report
import ./risk { Risk }
import ./search { Search }

type Percent = Decimal(2)
type FinePercent = Decimal(4)
type Caution = Percent where 0 <= it <= 100
type Worst = Percent where 0 < it <= 100
type Tolerance = FinePercent where 0 <= it <= 100
type Rounds = Int where it >= 1

// Decides where to store relief supplies before knowing which disaster will come.
data Options {
  file: cli.FileOrDash,         // the problem, as JSON, or - for standard input
  caution: Caution = 50,        // how much the worst losses count against the average
  worst: Worst = 10,            // how much of the scenarios' weight counts as the worst
  tolerance: Tolerance = 0.01,  // how near the bounds have to be for a plan to be optimal
  time_limit: Duration = 1m,    // stop after this long, with the best plan so far
  rounds: Rounds?,              // stop after N rounds, with the best plan so far
  deliveries: Bool,             // also list each scenario's deliveries and shortages, by town
  orders: Bool,                 // print only what to release, move and buy, and what it costs
  progress: Bool,               // print the bounds on standard error whenever they move
} where not (orders and deliveries), "--orders can't be given with --deliveries"

fn Options.form(self) -> report.Form {
  if @orders { :orders } else if @deliveries { :with_deliveries } else { :usual }
}

Options is cli.Cli {
  file as "FILE",
  caution as "--caution PERCENT",
  worst as "--worst PERCENT",
  tolerance as "--tolerance PERCENT",
  rounds as "--rounds N"
}

table Exit      | code: u8 {
  optimal       | 0
  stopped_early | 1
  bad_input     | 2
  lost_output   | 3
}

fn report_error(exit: Exit, message: Str) -> u8 {
  io.report(exit.code, "relief: {system.unquoted_line(message)}")
}

// Runs rounds until the bounds meet or a limit is reached, and tidies the best plan. Says whether
// the bounds then agree.
fn find_plan(edit search: Search, options: Options) -> Bool {
  claim result == search.bounds().agree_within(options.tolerance.units)
  claim identical(search.problem, old search.problem) and search.risk == old search.risk
  claim has_no_idle_pallet(search.best, search.problem)
  claim releases_nothing_useful(search.best, search.problem)

  deadline = Deadline.after(options.time_limit)
  while not search.bounds().agree_within(options.tolerance.units) {
    if search.rounds == options.rounds or deadline.has_passed() { break }

    before = search.bounds()
    search.run_round(deadline)
    show_progress(search, before, options)
  }

  before = search.bounds()
  search.tidy_plan()
  show_progress(search, before, options)
  search.bounds().agree_within(options.tolerance.units)
}

fn show_progress(search: Search, before: Bounds, options: Options) {
  if options.progress and search.bounds() != before {
    io.print_error(report.progress_line(search.rounds, search.bounds()))
  }
}

fn main() -> u8 {
  // The report is of the problem that was read, under the options that were given.
  claim before report.render(search, tolerance, _) {
    (last input.read_problem returned problem and identical(search.problem, problem))
      and last cli.read<Options> returned options
      and search.risk.caution == options.caution.units
      and search.risk.worst == options.worst.units
      and tolerance == options.tolerance.units
  }

  // Nobody is told to store a pallet that no scenario would miss.
  claim before report.render(search, _, _) { has_no_idle_pallet(search.best, search.problem) }

  // Nor to give away one that there's room for, and that a scenario could use.
  claim before report.render(search, _, _) { releases_nothing_useful(search.best, search.problem) }

  // It only exits with 0 after reporting bounds that agree.
  claim if result == 0 {
    any report.render(search, tolerance, _) returned _ { search.bounds().agree_within(tolerance) }
  }

  // After reporting bounds that agree, it does exit with 0, or with 3 if the output was lost.
  claim every report.render(search, tolerance, _) returned _ {
    if search.bounds().agree_within(tolerance) { result == 0 or result == 3 }
  }

  options = cli.read<Options>("relief") catch e { return cli.report(e) }
  source = io.reader_or_stdin(options.file.path()).read_all() catch e {
    return report_error(:bad_input, "{e}")
  }

  problem = input.read_problem(source) catch e { return report_error(:bad_input, e.message) }
  risk = Risk { caution: options.caution.units, worst: options.worst.units }
  var search = Search(problem, risk)
  is_optimal = find_plan(edit search, options)

  text = report.render(search, options.tolerance.units, options.form())
  io.with_stdout(add => add(text)) catch e {
    return report_error(:lost_output, "the output is incomplete: {e.text()}")
  }

  if is_optimal { Exit.optimal.code } else { Exit.stopped_early.code }
}
