// The command: reads a script, and prints its report.
import cli
import io
import system
import ./report { Judging, Plan, Transcripts, write_report }
import ./schedules { Limit }
import ./script_parser { parse_script }

const exit_impossible_schedule = 1
const exit_bad_input = 2
const exit_output_lost = 3

// Steps a script's database sessions through interleavings, and shows what each one gets.
data Options {
  script: cli.FileOrDash,  // the script, or - for standard input
  enumerate: Bool,         // enumerate the schedules, even if the script lists some
  limit: Limit = 1000,     // enumerate at most N schedules
  // which schedules get a transcript: by default all if listed, else each outcome's first
  transcripts: Transcripts?,
  serial: Bool,     // say whether each outcome could come from one transaction at a time
  anomalies: Bool,  // like --serial, but leave out the serializable outcomes
}

Options is cli.Cli { script as "SCRIPT", transcripts as "--transcripts" }

fn read_script(file: cli.FileOrDash) -> List<u8> {
  reader = io.reader_or_stdin(file.path())
  reader.read_all()
}

fn complain(exit_code: u8, message: Str) -> u8 {
  io.report(exit_code, "interleave: {system.unquoted_line(message)}")
}

fn main() -> u8 {
  options = cli.read<Options>("interleave") catch e { return cli.report(e) }
  name = options.script.text()
  bytes = read_script(options.script) catch e { return complain(exit_bad_input, e.unquoted()) }
  text = bytes.utf8() else return complain(exit_bad_input, "{name}: the script isn't UTF-8")
  script = parse_script(text.trim_prefix("\u{feff}")) catch e {
    return complain(exit_bad_input, "{name}:{e.line}:{e.column}: {e.message}")
  }

  plan: Plan = if options.enumerate or script.schedules.is_empty() {
    :enumerated(options.limit)
  } else {
    :listed
  }

  transcripts =
    options.transcripts else (if plan is :listed { Transcripts.all } else { Transcripts.first })
  judging: Judging = if options.anomalies {
    :anomalies
  } else if options.serial {
    :serial
  } else {
    :off
  }

  var impossible_count = 0
  io.with_stdout(write => {
    impossible_count = write_report(script, plan, transcripts, judging, write).impossible_count
  }) catch e {
    return complain(exit_output_lost, "the output is incomplete: {e.text()}")
  }

  if impossible_count == 0 { return 0 }
  complain(exit_impossible_schedule, "a listed schedule gives a step to a blocked session")
}
