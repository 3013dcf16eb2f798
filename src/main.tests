// The command line, its input and its exit codes. The helpers here run the real main on a simulated
// machine, for the tests of each rule too.
import server/scenarios { CommandResult, run_command, start_command }

// Runs a scene on a machine that has this text in the file "script".
pub fn with_script(text: Str, scene: fn()) {
  scenarios.run(main, autostart: false, files: [("script", text)], scene)
}

pub fn expect_report(script: Str, report: Str, options: Str = "") {
  with_script("", () => {
    expect run_command("- {options}", input: script) == CommandResult { stdout: report }
  })
}

// Each session goes on to need a row that the other has taken.
pub const crossed = """
  table t (id, n) values (1, 10), (2, 20)
  session ann snapshot per statement \{
    a1: update t set n = 11 where id = 1
    a2: select n from t where n > 10 for update
    a3: commit
  }
  session bob snapshot per transaction \{
    b1: delete from t where id = 2
    b2: insert into t values (1, 0); select * from t
    b3: commit
  }

  """

test "input that can't be used is refused with a message" with scenarios {
  with_script("table t (id)\nsesion", () => {
    message = "script:2:1: expected 'table', 'session' or 'schedule', but found 'sesion'"
    expect run_command("script")
      == CommandResult { exit_code: 2, stderr: "interleave: {message}\n" }
    expect run_command("x")
      == CommandResult { exit_code: 2, stderr: "interleave: x: no such file or folder\n" }
    scenarios.write_file("binary", [u8(255)])
    expect run_command("binary")
      == CommandResult { exit_code: 2, stderr: "interleave: binary: the script isn't UTF-8\n" }
    expect run_command("--help").stdout.contains("usage")
  })
}

test "standard input, CR LF and a byte-order mark make no difference" with scenarios {
  text = crossed + "schedule a1 b1"
  with_script(text, () => {
    expect run_command("-", input: "\u{feff}" + text.replace("\n", "\r\n")) == run_command("script")
  })
}

test "a reader that goes away ends the tool with 141" with scenarios {
  with_script(crossed + "schedule a1", () => {
    process = start_command("script")
    process.close_output()
    expect process.wait_for_exit(1m) == 141
  })
}

test "schedules are enumerated if none are listed, or on request" with scenarios {
  with_script(crossed + "schedule a1", () => {
    expect run_command("script --limit 2").stdout.contains("Listed 1 schedule")
    expect run_command("script --enumerate") == run_command("-", input: crossed)
    expect run_command("script --enumerate").stdout.contains("which is all of them")
    expect run_command("script --enumerate --limit 2").stdout.contains("stopped at the limit")
    expect run_command("script --limit 0").exit_code == 2
  })
}

const readme: [u8] = embed "../README.md"
const withdrawals: [u8] = embed "../examples/withdrawals.txs"

test "README.md's example runs as it's shown" with scenarios {
  arguments = "examples/withdrawals.txs" + each("", " --enumerate --anomalies --transcripts off")
  scenarios.run(main, autostart: false, files: [("examples/withdrawals.txs", withdrawals)], () => {
    expect readme.contains(withdrawals) and readme.contains("out/interleave {arguments}\n")
    expect readme.contains("```\n{run_command(arguments).stdout}```")
  })
}
