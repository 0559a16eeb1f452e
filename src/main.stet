import cli
import io
import system
import ./plan { assess }
import ./report { Style }
import ./search
import ./study { Study }
import ./verdict { judge }

// Works out the long-run workload and outgoing quality of the inspection plan in FILE, and then
// searches FILE's range of plans, if it has one, for the lightest that's acceptable.
// It exits with 0 if it ends with an accepted plan, and with 1 if it doesn't.
// By default, percentages have as many decimal places as the printed limit, and at least four.
// A limit that's printed as a fraction keeps four.
data Options {
  file: cli.FileOrDash,  // the study, or - for standard input
  places: u8?,           // decimal places in each percentage, in place of the default
  exact: Bool,           // also print the figures as fractions, with nothing rounded
}

Options is cli.Cli { file as "FILE", places as "--places N" }

const accepted: u8 = 0
const not_accepted: u8 = 1
const bad_input: u8 = 2
const lost_output: u8 = 3

type BadInput { message: Text }

fn read_study(file: cli.FileOrDash) -> Study {
  bytes = io.reader_or_stdin(file.path()).read_all() catch e { fail BadInput { message: "{e}" } }
  text = bytes.utf8() else fail BadInput { message: "{file.text()}: this isn't UTF-8 text" }
  study.parse(text) catch mistake {
    place = if mistake.line is some(line) { ":{line}" } else { "" }
    fail BadInput { message: "{file.text()}{place}: {mistake.message}" }
  }
}

// Prints the results, and returns whether they end with an accepted plan.
fn run(given: Study, style: Style) -> Bool {
  verdict = judge(given.plan, assess(given.plan, given.conditions), given.conditions)
  io.write_stdout(report.heading(given.conditions))
  io.write_stdout(report.plan_section("The plan as described", given, given.plan, verdict, style))
  range = given.range else return verdict.is_accepted

  // This comes first, so that someone who asked for millions of plans can see why it's slow.
  io.write_stdout(report.search_heading(range))
  choice = search.lightest(range, given.conditions)
  io.write_stdout(report.search_result(given, range, choice, style))
  choice is not none
}

fn main() -> u8 {
  options = cli.read<Options>("spotcheck") catch e { return cli.report(e) }
  given = read_study(options.file) catch e {
    return io.report(bad_input, "spotcheck: {system.unquoted_line(e.message)}")
  }

  places: Size = options.places else report.default_places(given.conditions.limit)
  is_accepted = run(given, Style { places, shows_exact: options.exact }) catch e {
    return io.report(lost_output, "spotcheck: the output is incomplete: {e}")
  }

  if is_accepted { accepted } else { not_accepted }
}
