// Files that are read a piece at a time, or that change while they're read.
import sim
import server/scenarios { run_command, write_file }
import /src/main { with_tool }

// This is large enough to be read a chunk at a time. Its parts' notes may take several lines.
fn large_file(note: Str, note_every: Size, last_row: Str) -> Text {
  var text = "\u{feff}\r\nserial,note,\"the\nmachine\",result\n"
  for part in 1..=9000 {
    serial = if part % 1400 == 0 { "again" } else { "serial-number-{part.zero_pad(9)}" }
    result = if part % 7 == 0 or (part % 5 == 1 and part % 3 == 0) { "fail" } else { "pass" }
    text.add("{serial},{if part % note_every == 0 { note } else { "" }},M{part % 5},{result}\n")
  }

  text + last_row
}

// Rewrites a file of these rows just before each of the run's file operations in turn.
fn expect_no_mix_of_versions(rows: Str) {
  before = "machine,result,note\n{rows}"
  after = before.replace("M1", "M3") + "M2,pass,x\n"
  with_tool(text: before, scene: () => {
    reports = [before, after].map(text => run_command("", input: text))
    operation = each(1..=30)
    (result, rewrite) = sim.pause_at_file_operation(
      operation,
      1m,
      () => run_command("parts.csv"),
      _ => write_file("parts.csv", after),
    )

    if operation == 30 { expect rewrite is none }  // So no operation was left out.
    expect reports.has(result)
  })
}

test "a large file gets the same answer as it does from a pipe" with scenarios {
  set_time_limit(120s)
  (text, exit_code) = each(
    (large_file("plain", 2, "x,,M1,fail"), 0),
    (large_file("\"two\nlines\"", 5000, "\n\n"), 0),
    (large_file("\"{"x,,M1,fail\n".repeat(30_000)}\"", 5000, ""), 0),
    (large_file("plain", 2, "x,,M1,scrap\n"), 1),
    (large_file("plain", 2, "x,,M1,fail\r"), 1),
    (large_file("5\" bolt", 5000, ""), 1),
  )

  with_tool(text: text, scene: () => {
    piped = run_command("--min-parts 5", input: text)
    expect piped.exit_code == exit_code
      and piped.stdout.contains("serial=again") == (exit_code == 0)
    expect run_command("--min-parts 5 parts.csv") == piped
  })
}

test "a large file that's rewritten during a run isn't read as a mix of both" with scenarios {
  set_time_limit(120s)
  expect_no_mix_of_versions("M1,fail,{"x".repeat(20)}\nM2,pass,{"x".repeat(20)}\n".repeat(5000))
}

// The first is small, and the second has too few rows in its head to be read in pieces.
test "nor is a file that's read whole" with scenarios {
  set_time_limit(120s)
  expect_no_mix_of_versions("M1,fail,{"x".repeat(each(1, 20_000))}\nM2,pass,\n".repeat(30))
}
