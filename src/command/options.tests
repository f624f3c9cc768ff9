// The limits, the options that name columns and words, and bad command lines.
import server/scenarios { run_command }
import /src/main { expect_report, refusal, titles, with_tool }

test "a finding may equal each limit, but not pass it" with scenarios {
  singles: List<Text> = ["machine=M1", "shift=night"]
  with_tool(() => {
    expect titles("parts.csv --min-parts 30 --min-failures 20 --max-size 2")[1..] == singles
    expect titles("parts.csv --min-parts 31") == singles
    expect titles("parts.csv --min-failures 21") == singles
    expect titles("parts.csv --max-size 1") == singles
  })
}

test "a limit can be as large as any number" with scenarios {
  largest = Int.max_value()
  with_tool(() => {
    expect titles("parts.csv --top {largest}").size == 3
    expect titles("parts.csv --min-parts {largest} --min-failures {largest}").is_empty()
  })
}

test "options name a file's own columns and words" with scenarios {
  input = "id,region,leak\n1,NA,drip\n2,NA,flood\n3,tbd,drip\n4,EU,dry\n"
  words = "--result leak --ignore id --fail drip --fail flood --pass dry --missing TBD"
    + " --not-missing NA"
  with_tool(() => {
    expect titles("{words} --min-parts 1 --min-failures 1", input) == ["region=NA"]
  })
}

test "they work on a spreadsheet's export, with decimal commas and an unnamed column"
    with scenarios {
  text = "\u{feff}leak;press;;gap\r\n"
    + "FLOOD;P1;y;0,5\r\n".repeat(3)
    + "drip;P1;x;0,5\r\n".repeat(6)
    + "drip;P2;z;0,7\r\n"
    + "dry;P1;x;0,7\r\n".repeat(8)
    + "dry;P1;z;0,5\r\n"
    + "dry;P2;x;0,7\r\n".repeat(8)
    + "dry;P2;y;0,5\r\n".repeat(9)
  words = "--result Leak --fail drip --fail flood --pass dry"
  expected = """
    36 parts, 10 failed (27.78%)

    1. press=P1 + gap=0,5
       strength 27.6, 23.40 times the failure rate of all other parts
                           failed  parts    rate
       these parts              9     10  90.00%
       with another press       0      9   0.00%
       with another gap         0      8   0.00%
       all other parts          1     26   3.85%

    2. press=P1
       strength 9.9, 9.00 times the failure rate of all other parts
                           failed  parts    rate
       these parts              9     18  50.00%
       with another press       1     18   5.56%
       all other parts          1     18   5.56%

    """
  expect_report("{words} --min-parts 5 --top 2", text, expected)
}

test "an option can be copied from a file whose cells are padded" with scenarios {
  input = "id  , lot  , leak\n1   , NONE , drip\n2   , L7   , drip\n3   , L8   ,     \n"
  words = each(
    `--result leak --ignore id --fail drip --pass "" --missing " NONE "`,
    `--result " leak" --ignore "id  " --fail " drip" --pass "     " --missing NONE`,
  )
  with_tool(() => {
    expect titles("{words} --min-parts 1 --min-failures 1", input) == ["lot=L7"]
  })
}

test "a bad command line exits with 2" with scenarios {
  with_tool(() => {
    expect run_command("x") == refusal(2, "\"x\": no such file or folder")
    expect run_command("--fail pass") == refusal(2, "\"pass\" can't mean both a pass and a failure")
    expect run_command("--fail PASS parts.csv")
      == refusal(2, "\"PASS\" can't mean both a pass and a failure")
    expect run_command(`--fail " pass"`) == run_command("--fail pass")
    for option in ["--max-size 5", "--max-size 0", "--top 0", "--min-parts 0", "--min-failures 0"] {
      expect run_command("parts.csv {option}").exit_code == 2
    }
  })
}
