// curbs NETWORK LIST [--landmarks FILE] [--jog FEET] [--out FILE]
//
// Writes the curb records to standard output or a file, and the report to standard error.
import cli
import io
import system
import ./jogs
import ./network { Network }
import ./pieces { Feet }
import ./plan
import ./records
import ./report
import ./tables { BadTable }

// Turns a street sweeping list into a schedule for each side of each block.
data Options {
  network: cli.File,                     // the street segments, as CSV
  list: cli.File,                        // the sweeping list, with a line for each stretch
  landmarks: cli.File?,                  // places such as "the bridge", as CSV
  jog: JogLimit = JogLimit { feet: 0 },  // follow a street across jogs up to this long
  out: cli.File?,                        // write the curb records here, in place of standard output
}

Options is cli.Cli {
  network as "NETWORK", list as "LIST", jog as "--jog FEET", out as "-o --out"
}

data JogLimit { feet: Feet }

JogLimit is Shown {
  fn text(self) -> Text { "{@feet}" }
}

JogLimit is FromText {
  misfit = "must be a whole number of feet, from 0 up"

  fn read(text: Str) -> JogLimit? {
    if text.is_empty() or not text.bytes.all(byte => byte.is_digit()) { return none }

    // No block is longer than the largest Int, so any larger limit means the same.
    JogLimit { feet: text.to_int() else Int.max_value() }
  }
}

table Outcome   | exit_code: u8 {
  clean         | 0
  needs_changes | 1
  bad_input     | 2
  output_lost   | 3
}

data Failure { outcome: Outcome, message: Text }

fn read_text(file: cli.File) -> Text {
  bytes = io.reader(file.path()).read_all() catch e { fail bad_input(e.unquoted()) }
  bytes.into_text() else fail bad_input("{file}: isn't UTF-8 text")
}

fn bad_input(message: Str) -> Failure { Failure { outcome: :bad_input, message } }

fn bad_table(file: cli.File, problem: BadTable) -> Failure {
  bad_input("{file}: line {problem.line}: {problem.message}")
}

fn read_town(options: Options) -> Network {
  var town = tables.read_network(read_text(options.network)) catch BadTable(problem) {
    fail bad_table(options.network, problem)
  }

  if options.landmarks is some(file) {
    tables.read_landmarks(read_text(file), edit town) catch BadTable(problem) {
      fail bad_table(file, problem)
    }
  }

  jogs.add_to(edit town, options.jog.feet)
  town
}

fn refuse_to_overwrite(input: cli.File, out: cli.File) {
  is_same = io.is_same_file(input.path(), out.path()) catch e { fail bad_input(e.unquoted()) }
  if is_same { fail bad_input("--out would overwrite {input}") }
}

// Unlike `io.print_error`, this notices a write that fails. The report quotes the input files, so
// anything that a terminal would act on is replaced.
fn print_report(report_text: Str) {
  var shown = ""
  for char in report_text.chars {
    shown.push_char(
      if char.is_unsafe_to_print() and char is not '\n' | '\t' { '\u{fffd}' } else { char }
    )
  }

  if Stderr.write("{shown}\n") is not :done {
    fail Failure { outcome: :output_lost, message: "can't write the report" }
  }
}

fn run(options: Options) -> Outcome {
  if options.out is some(out) {
    refuse_to_overwrite(options.network, out)
    refuse_to_overwrite(options.list, out)
    if options.landmarks is some(file) { refuse_to_overwrite(file, out) }
  }

  town = read_town(options)
  sweeping = plan.make(town, read_text(options.list))
  io.save_or_print(options.out?.path(), add => add(records.to_csv(town, sweeping))) catch e {
    fail Failure { outcome: :output_lost, message: "can't write the records: {e.unquoted()}" }
  }

  findings = report.of(town, sweeping)
  print_report(findings.text)
  if findings.calls_for_changes { :needs_changes } else { :clean }
}

fn main() -> u8 {
  options = cli.read<Options>("curbs") catch e { return cli.report(e) }
  outcome = run(options) catch failure {
    return io.report(failure.outcome.exit_code, "curbs: {system.unquoted_line(failure.message)}")
  }

  outcome.exit_code
}
