// The helpers for the tests in command/, which run the real main on a simulated machine.
import server/scenarios { CommandResult, run_command, write_file }

// M1 fails at night, and not otherwise.
pub const sample = "machine,shift,result\n"
  + "M1,night,fail\n".repeat(20)
  + "M1,night,pass\n".repeat(10)
  + "M1,day,pass\n".repeat(40)
  + "M2,night,pass\n".repeat(49)
  + "M2,night,fail\n"
  + "M1,,fail\n".repeat(2)
  + "M1,night,\n"

pub const three_parts =
  "machine,shift,result\n" + "M1,day,pass\n" + "M1,night,fail\n" + "M2,day,pass\n"

pub const loose_goal = Goal { minimum: Minimum { parts: 2, failures: 2 }, max_size: 2, places: 5 }

// Returns a report without starting the command, which is much quicker.
pub fn analyze(text: Str, layout: Layout, goal: Goal, by_cause: Bool = false) -> Text {
  (header, blocks) = read_text(text, layout, goal.minimum.failures)
  report_on(header, blocks, goal, by_cause)
}

// Plays a scene on a machine that has this text in parts.csv.
pub fn with_tool(scene: fn(), text: Str = sample) {
  scenarios.run(main, autostart: false, files: [("parts.csv", text)], scene)
}

pub fn titles(arguments: Str, input: Str = "", stderr: Str = "") -> List<Text> {
  result = run_command(arguments, input: input)
  expect result.exit_code == 0 and result.stderr == stderr
  result.stdout.lines().filter_map(line => line.cut_text(". ").1.map(title => "{title}"))
}

// Returns the report on a file, with both minimums at 1.
pub fn full_report(options: Str, text: Str, stderr: Str = "") -> Text {
  write_file("parts.csv", text)
  result = run_command("--min-parts 1 --min-failures 1 {options} parts.csv")
  expect result.exit_code == 0 and result.stderr == stderr
  result.stdout
}

// Tries the text as a file and from a pipe.
pub fn expect_report(options: Str, text: Str, expected: Str) {
  with_tool(() => {
    write_file("parts.csv", text)
    expect run_command("{options} parts.csv") == CommandResult { stdout: expected }
    expect run_command(options, input: text) == CommandResult { stdout: expected }
  })
}

pub fn refusal(exit_code: u8, message: Str) -> CommandResult {
  CommandResult { exit_code, stderr: "badparts: {message}\n" }
}

pub fn warning(message: Str) -> Text { "badparts: warning: quotes join {message}\n" }

// How a report ends if it has no findings. `minimums` is written as it is there.
pub fn no_findings(minimums: Str = "30 parts and 5 failures") -> Text {
  "\nNo combination with at least {minimums} fails more often than the other parts.\n"
}

// Reads a row of a finding's table back, as its failures and its parts.
pub fn printed_counts(line: Str) -> (Int, Int) {
  [.., failed, parts, _] =
    line.replace(",", "").words().list() else panic("a row ends with three numbers")
  (failed.to_int() else panic("it's a count"), parts.to_int() else panic("it's a count"))
}
