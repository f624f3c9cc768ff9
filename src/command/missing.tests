// Which cells count as missing information.
import server/scenarios { run_command }
import /src/main { full_report, no_findings, titles, with_tool }

const usual_words: List<Text> =
  "NA N/A NaN null unknown ? - #N/A #REF! #VALUE! #NAME? #DIV/0! #NUM! #NULL!".words()
    .map(word => word)

// The serial numbers are crowded, and so are read in another way than the lots.
fn file_with_gaps(gap: Str) -> Text {
  var text = "serial,lot,result\n"
  for part in 0..400 {
    result = if part % 10 == 0 { "fail" } else if part % 10 == 1 { gap } else { "pass" }
    text.add(if part % 20 == 0 { "{gap},{gap},{result}\n" } else { "#{part},#L,{result}\n" })
  }

  text
}

test "each usual word counts as a blank does, unless it's given to --not-missing" with scenarios {
  set_time_limit(120s)
  word = each(usual_words)
  with_tool(() => {
    expected = full_report("", file_with_gaps(""))
    for gap in [word, word.lower_ascii(), "\" {word.upper_ascii()}\""] {
      expect full_report("--missing tbd --not-missing x", file_with_gaps(gap)) == expected
    }

    kept = full_report("--not-missing {word.lower_ascii()}", file_with_gaps(word))
    expect kept.starts_with("360 parts, 40 failed (11.11%)\nLeft out: 40 parts with no result\n\n")
    expect kept.contains("1. serial={word}\n") and kept.contains("2. lot={word}\n")
  })
}

test "a failed lookup isn't a lot" with scenarios {
  input = "lot,result\n#N/A,fail\n#N/A,fail\nL1,pass\nL1,pass\nL1,pass\n"
  summary = "5 parts, 2 failed (40.00%)\nMissing lot: 2 parts\n"
  with_tool(() => {
    expect full_report("", input) == summary + no_findings("1 part and 1 failure")
  })
}

test "a spreadsheet's errors are missing, and other text that begins with # isn't" with scenarios {
  input = "lot,result\n#n/a,fail\n #REF! ,fail\n#VALUE!,fail\n#NAME?,fail\n#DIV/0!,fail\n"
    + "#NUM!,fail\n#NULL!,fail\n#7,fail\n#8,pass\n#8,pass\n#8,#N/A\n"
  expected = """
    10 parts, 8 failed (80.00%)
    Left out: 1 part with no result
    Missing lot: 7 parts

    1. lot=#7
       strength 0.5, 1.29 times the failure rate of all other parts
                         failed  parts     rate
       these parts            1      1  100.00%
       with another lot       0      2    0.00%
       all other parts        7      9   77.78%
       In a search this wide, this could be chance.

    """
  with_tool(() => { expect full_report("", input) == expected })
}

test "naming an unknown result with --missing doesn't make N/A a lot" with scenarios {
  input = "lot,result\nN/A,fail\nN/A,fail\nL1,pass\nL1,pass\nL1,rework\n"
  summary = "4 parts, 2 failed (50.00%)\nLeft out: 1 part with no result\nMissing lot: 2 parts\n"
  with_tool(() => {
    expect full_report("--missing rework", input) == summary + no_findings("1 part and 1 failure")
  })
}

test "--not-missing keeps a word as a circumstance, in its own case" with scenarios {
  input = "region,result\nNA,fail\nna,fail\n-,fail\nN/A,fail\nEU,pass\nEU,NA\n"
  with_tool(() => {
    expect titles(`--not-missing " Na" --not-missing - --min-parts 1 --min-failures 1`, input)
      == ["region=-", "region=NA", "region=na"]
    expect run_command("--not-missing EU", input: input) == run_command("", input: input)
  })
}

test "--not-missing outranks --missing, except in the column of results" with scenarios {
  input = "route,result\nNA,fail\nNA,fail\nrework,fail\nEU,pass\nEU,pass\nEU,pass\nN/A,pass\n"
    + "EU,NA\nEU,rework\n"
  options = `--not-missing " na " --missing rework --not-missing rework`
  expected = """
    7 parts, 3 failed (42.86%)
    Left out: 2 parts with no result
    Missing route: 1 part

    1. route=NA
       strength 4.6, 5.00 times the failure rate of all other parts
                           failed  parts     rate
       these parts              2      2  100.00%
       with another route       1      4   25.00%
       all other parts          1      5   20.00%
       In a search this wide, this could be chance.

    2. route=rework
       strength 1.9, 3.00 times the failure rate of all other parts
                           failed  parts     rate
       these parts              1      1  100.00%
       with another route       2      5   40.00%
       all other parts          2      6   33.33%
       In a search this wide, this could be chance.

    """
  with_tool(() => { expect full_report(options, input) == expected })
}

test "a blank is always missing" with scenarios {
  with_tool(() => {
    result = run_command("--not-missing \"{each("", " ", "\u{a0}")}\" parts.csv")
    expect result.exit_code == 2 and result.stdout == "" and result.stderr.contains("blank")
  })
}
