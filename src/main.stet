// at-worst [FILE]
//
// Reads a plan of campaigns from the file, or from standard input, and reports on it.
import cli
import io
import system
import ./analysis { Analysis }
import ./parser
import ./plans { Count, Plan, Rejection, Window }
import ./report

const exit_flagged: u8 = 1
const exit_rejected: u8 = 2
const exit_output_lost: u8 = 3

// Finds the most messages that a reader could get in any window of days, and any send that ignores
// an opt-out.
data Options {
  file: cli.FileOrDash?,  // the plan, which is read from standard input if there's no file
  limit: Count?,          // try this number in the plan's first limit
  days: Window?,          // try a window of this many days in the plan's first limit
  path: Bool,             // show each limit's busiest path even if it's within the limit
}

Options is cli.Cli { file as "FILE" }

fn read_plan(options: Options) -> Plan {
  bytes = io.reader_or_stdin(options.file?.path()).read_all()
  var plan =
    parser.parse(bytes.utf8() else fail Rejection { line: none, reason: "the plan isn't UTF-8" })
  if options.limit is some(most) { plan.limits[0].most = most }
  if options.days is some(window) { plan.limits[0].window = window }
  plan
}

fn run(options: Options) -> (Plan, Analysis) {
  plan = read_plan(options)
  (plan, analysis.analyze(plan))
}

// Prints the message on standard error, with any control characters escaped, and returns the code.
fn report_error(exit_code: u8, message: Str) -> u8 {
  io.report(exit_code, "at-worst: {system.unquoted_line(message)}")
}

fn main() -> u8 {
  options = cli.read<Options>("at-worst") catch e { return cli.report(e) }
  (plan, results) = run(options) catch e {
    return report_error(exit_rejected, match e {
      Rejection { line: some(line), reason } => "line {line}: {reason}"
      Rejection { reason, .. } => reason
      io.Error(error) => "{error}"
    })
  }

  io.with_stdout(add => add(report.render(plan, results, options.path))) catch e {
    return report_error(exit_output_lost, "the output is incomplete: {e.text()}")
  }

  if results.passes() { 0 } else { exit_flagged }
}
