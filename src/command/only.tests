// Choosing parts with --only.
import server/scenarios { run_command, write_file }
import /src/counts { Minimum }
import /src/goal { Goal }
import /src/main {
  analyze, expect_report, full_report, loose_goal, no_findings, printed_counts, refusal,
  three_parts, warning, with_tool,
}
import /src/model { Factory }
import /src/samples { BlankResult, Export, Pick }
import /src/sheet { Layout, Wanted }

const worn_tool = "machine,tool,shift,result\n"
  + "M1,T1,day,fail\n".repeat(7)
  + "M1,T1,night,fail\n".repeat(6)
  + "M1,T1,night,pass\n"
  + "M1,T2,day,pass\n".repeat(11)
  + "M1,T2,night,fail\n"
  + "M1,T2,night,pass\n".repeat(10)
  + "M1,T3,day,fail\n"
  + "M1,T3,day,pass\n".repeat(10)
  + "M1,T3,night,fail\n".repeat(7)
  + "M1,T3,night,pass\n".repeat(2)
  + "M2,T1,day,pass\n".repeat(12)
  + "M2,T1,night,fail\n"
  + "M2,T1,night,pass\n".repeat(11)
  + "M2,T2,day,pass\n".repeat(10)
  + "M2,T2,night,pass\n".repeat(9)
  + "M2,T3,day,pass\n".repeat(9)
  + "M2,T3,night,pass\n".repeat(11)

test "--only looks inside one group of parts" with scenarios {
  expected = """
    56 parts, 22 failed (39.29%)
    Only machine=M1: 63 other parts skipped

    1. tool=T1
       strength 24.2, 4.33 times the failure rate of all other parts
                          failed  parts    rate
       these parts            13     14  92.86%
       with another tool       9     42  21.43%
       all other parts         9     42  21.43%

    2. tool=T1 + shift=day
       strength 14.7, 3.27 times the failure rate of all other parts
                           failed  parts     rate
       these parts              7      7  100.00%
       with another tool        1     22    4.55%
       with another shift       6      7   85.71%
       all other parts         15     49   30.61%

    """
  expect_report("--only machine=M1 --min-parts 5 --top 2", worn_tool, expected)
}

test "so it does with --causes" with scenarios {
  expected = """
    56 parts, 22 failed (39.29%)
    Only machine=M1: 63 other parts skipped

    1. tool=T1
       strength 24.2, 4.33 times the failure rate of all other parts
                          failed  parts    rate
       these parts            13     14  92.86%
       with another tool       9     42  21.43%
       all other parts         9     42  21.43%

    2. tool=T3 + shift=night
       among the 42 parts that earlier causes leave
       strength 19.0, 12.83 times the failure rate of all other parts
                                   failed  parts    rate
       these parts                      7      9  77.78%
       with another tool                1     11   9.09%
       with another shift               1     11   9.09%
       all other parts                  2     33   6.06%
       shared with earlier causes       0      0       -

    Where the failures are
                    failed  parts    rate  excess
       cause 1          13     14  92.86%      12
       cause 2           7      9  77.78%       6
       unexplained       2     33   6.06%       -
    Stopped, as no finding is left.

    """
  expect_report("--only machine=M1 --causes --min-parts 5", worn_tool, expected)
}

const nights = "machine,shift,lot,result\n"
  + " M1 ,night,L1,fail\n"
  + " M1 ,night,L1,pass\n"
  + "M1,day,,fail\n"
  + "M1,day,,pass\n".repeat(2)
  + "M1,day,L1,pass\n".repeat(6)
  + "M1,day,L2,\n"
  + "M1,night,L1,\n"
  + "M1,night,L1,fail\n".repeat(5)
  + "M1,night,L2,fail\n"
  + "M1,night,L2,pass\n".repeat(9)
  + "M1,night,NA,fail\n"
  + "M1,night,NA,pass\n"
  + "M10,night,L1,pass\n"
  + "M2,night,L1,\n"
  + "M2,night,L2,fail\n".repeat(4)
  + "M2,night,L2,pass\n".repeat(2)
  + "m1,night,L1,pass\n".repeat(2)

test "a part must have every value, and the summary goes by those that do" with scenarios {
  expected = """
    19 parts, 8 failed (42.11%)
    Only machine=M1 + shift=night: 20 other parts skipped
    Left out: 1 part with no result
    Missing lot: 2 parts

    1. lot=L1
       strength 9.3, 5.14 times the failure rate of all other parts
                         failed  parts    rate
       these parts            6      7  85.71%
       with another lot       1     10  10.00%
       all other parts        2     12  16.67%
       In a search this wide, this could be chance.

    """
  expect_report(`--only "SHIFT = night " --only machine=M1 --min-parts 5`, nights, expected)
}

const recipes = "recipe,machine,result\n"
  + "heat=high,M1,fail\n".repeat(6)
  + "heat=high,M1,pass\n"
  + "heat=high,M2,fail\n"
  + "heat=high,M2,pass\n".repeat(9)
  + "heat=low,M2,fail\n"

test "--only is split at the first =, and its column may be ignored" with scenarios {
  expected = """
    17 parts, 7 failed (41.18%)
    Only recipe=heat=high: 1 other part skipped

    1. machine=M1
       strength 10.8, 8.57 times the failure rate of all other parts
                             failed  parts    rate
       these parts                6      7  85.71%
       with another machine       1     10  10.00%
       all other parts            1     10  10.00%

    """
  expect_report("--only recipe=heat=high --ignore recipe --min-parts 5", recipes, expected)
}

test "it's no error if no part has the value" with scenarios {
  expected = "0 parts, 0 failed\nOnly machine=m1: 3 other parts skipped\n" + no_findings()
  expect_report("--only machine=m1", three_parts, expected)
}

test "--only needs an =, and a column of its own that isn't the result's" with scenarios {
  twice = refusal(2, "--only can't be given the column \"machine\" twice")
  of_results = refusal(2, "--only can't be given \"result\", which is the column of results")
  with_tool(() => {
    write_file("parts.csv", three_parts)
    expect run_command("--only machine=M1 --only MACHINE=M2 parts.csv") == twice
    expect run_command("--only {each("result", "Result")}=fail parts.csv") == of_results
    expect run_command("--only oven=V1 parts.csv") == refusal(1, "no column is named \"oven\"")

    bare = run_command("--only machine parts.csv")
    expect bare.exit_code == 2 and bare.stdout == "" and bare.stderr.contains("COLUMN=VALUE")

    // These are bad options whatever the input is.
    expect run_command("--only machine=M1 --only machine=M1") == twice
    expect run_command("--only result=fail") == of_results
  })
}

test "--only reports what a file of just the chosen parts would" (
  export: Export,
  pick: Pick,
  blank: BlankResult,
) {
  set_time_limit(120s)
  only = export.only(pick)
  if only.is_empty() { return }

  layout = Layout { ignored: export.ignored(), vocabulary: blank.vocabulary() }
  (by_hand, others) = export.filtered(only)
  for by_cause in [false, true] {
    output = analyze(export.text(), Layout { ..layout, only }, loose_goal, by_cause)
    var lines: List<Text> = output.lines().map(line => line)
    expect lines.remove(1).ends_with(": {others.with_noun("other part", "other parts")} skipped")
    expect lines.join("\n") + "\n" == analyze(by_hand, layout, loose_goal, by_cause)
  }
}

test "--only counts the chosen parts as the plain version does" (factory: Factory, column: u8) {
  chosen: model.Condition = (Int(column) % 5, 0)
  parts = factory.parts().filter(part => part.matches([chosen]))
  layout = Layout { only: [Wanted { column: model.names[chosen.0], value: "0" }] }
  goal = Goal { minimum: Minimum { parts: 1, failures: 1 }, max_size: 4, places: 1 }
  output = analyze(model.csv_of(factory.parts()), layout, goal)
  first = model.first_finding(parts, 1, 1, 4) else {
    expect output.ends_with(no_findings("1 part and 1 failure"))
    return
  }

  (_, some(section)) = output.cut_text("\n\n") else panic("a finding follows the summary")
  lines = section.lines().filter(line => not line.ends_with("this could be chance."))
  expect lines[0] == "1. {model.describe(first.conditions)}"
  expect lines[3..].map(printed_counts) == model.comparisons(parts, first.conditions)
  expect section.contains("could be chance") == model.could_be_chance(parts, first, 4)
}

test "--only never chooses missing information" with scenarios {
  text = "lot,result\nNA,fail\nNA,pass\nna,fail\n,fail\ntbd,fail\n,\n"
  rest = "Left out: 1 part with no result\n" + no_findings("1 part and 1 failure")
  with_tool(() => {
    for gap in ["NA", "", "tbd"] {
      expect full_report("--only lot={gap} --missing tbd", text)
        == "0 parts, 0 failed\nOnly lot={gap}: 5 other parts skipped\n{rest}"
    }

    expect full_report("--only lot=NA --not-missing na", text)
      == "2 parts, 1 failed (50.00%)\nOnly lot=NA: 3 other parts skipped\n{rest}"
  })
}

test "the choice is written as a title is, and its number as a count is" with scenarios {
  text = "a\u{1b},result\n\"x\ny\",fail\n"
  option = "--only 'a\u{1b}=x\ny'"
  stderr = warning("2 lines into 1 row, first at line 2")
  with_tool(() => {
    expect full_report(option, text, stderr).lines()[1]
      == "Only a\u{fffd}=x\u{fffd}y: 0 other parts skipped"
    expect full_report(option, text + "x,\n".repeat(1204), stderr).lines()[1]
      == "Only a\u{fffd}=x\u{fffd}y: 1,204 other parts skipped"
  })
}

test "--only goes by the file's own column of results" with scenarios {
  text = "result,verdict\nA,fail\nB,pass\n"
  with_tool(() => {
    expect full_report("--result verdict --only result=A", text)
      .starts_with("1 part, 1 failed (100.00%)\nOnly result=A: 1 other part skipped\n")
    expect run_command("--result verdict --only VERDICT=fail parts.csv").exit_code == 2
  })
}
