// Telling causes apart with --causes.
import server/scenarios { write_file }
import /src/main { expect_report, full_report, titles, with_tool }

const few = "--min-parts 5 --min-failures 2"

fn expect_causes(options: Str, text: Str, expected: Str) {
  expect_report("--causes {options}", text, expected)
}

const two_causes = "machine,shift,lot,result\n"
  + "M1,day,L1,pass\n".repeat(10)
  + "M1,day,L2,fail\n"
  + "M1,day,L2,pass\n".repeat(9)
  + "M1,day,L3,fail\n".repeat(3)
  + "M1,day,L3,pass\n".repeat(2)
  + "M1,night,L1,fail\n".repeat(10)
  + "M1,night,L2,fail\n".repeat(9)
  + "M1,night,L2,pass\n"
  + "M1,night,L3,fail\n".repeat(3)
  + "M2,day,L1,pass\n".repeat(15)
  + "M2,day,L2,fail\n".repeat(2)
  + "M2,day,L2,pass\n".repeat(13)
  + "M2,day,L3,fail\n".repeat(3)
  + "M2,day,L3,pass\n".repeat(2)
  + "M2,night,L1,pass\n".repeat(15)
  + "M2,night,L2,pass\n".repeat(15)
  + "M2,night,L3,fail\n".repeat(4)
  + "M2,night,L3,pass\n".repeat(2)

test "--causes stops when all the findings that are left could be chance" with scenarios {
  expected = """
    119 parts, 35 failed (29.41%)

    1. machine=M1 + shift=night
       strength 59.8, 7.06 times the failure rate of all other parts
                             failed  parts    rate
       these parts               22     23  95.65%
       with another machine       4     36  11.11%
       with another shift         4     25  16.00%
       all other parts           13     96  13.54%

    2. lot=L3
       among the 96 parts that earlier causes leave
       strength 29.4, 16.67 times the failure rate of all other parts
                                   failed  parts     rate
       these parts                     10     16   62.50%
       with another lot                 3     80    3.75%
       all other parts                  3     80    3.75%
       shared with earlier causes       3      3  100.00%

    Where the failures are
                    failed  parts    rate  excess
       cause 1          22     23  95.65%      21
       cause 2          10     16  62.50%       9
       unexplained       3     80   3.75%       -
    Stopped at shift=day + lot=L2, which could be chance.

    """
  expect_causes(few, two_causes, expected)
}

test "--causes stops at --top, and the later causes are unexplained" with scenarios {
  expected = """
    119 parts, 35 failed (29.41%)

    1. machine=M1 + shift=night
       strength 59.8, 7.06 times the failure rate of all other parts
                             failed  parts    rate
       these parts               22     23  95.65%
       with another machine       4     36  11.11%
       with another shift         4     25  16.00%
       all other parts           13     96  13.54%

    Where the failures are
                    failed  parts    rate  excess
       cause 1          22     23  95.65%      19
       unexplained      13     96  13.54%       -
    Stopped at --top 1.

    """
  expect_causes("{few} --top 1", two_causes, expected)
}

// L2 is the first finding, but has too few parts to be more than chance.
const lucky_lot = "M1,L1,fail\n".repeat(33)
  + "M1,L1,pass\n".repeat(64)
  + "M1,L2,fail\n".repeat(3)
  + "M2,L1,fail\n".repeat(13)
  + "M2,L1,pass\n".repeat(85)
  + "M2,L2,fail\n".repeat(2)

test "--causes passes over a finding that could be chance" with scenarios {
  expected = """
    200 parts, 51 failed (25.50%)

    1. machine=M1
       strength 11.9, 2.40 times the failure rate of all other parts
                             failed  parts    rate
       these parts               36    100  36.00%
       with another machine      15    100  15.00%
       all other parts           15    100  15.00%

    Where the failures are
                    failed  parts    rate  excess
       cause 1          36    100  36.00%      21
       unexplained      15    100  15.00%       -
    Stopped, as no finding is left.

    """
  expect_causes("--min-parts 5", "machine,lot,result\n" + lucky_lot, expected)
}

test "so it does for a later cause" with scenarios {
  expected = """
    240 parts, 91 failed (37.92%)

    1. machine=M3
       strength 91.4, 3.92 times the failure rate of all other parts
                             failed  parts     rate
       these parts               40     40  100.00%
       with another machine      51    200   25.50%
       all other parts           51    200   25.50%

    2. machine=M1
       among the 200 parts that earlier causes leave
       strength 11.9, 2.40 times the failure rate of all other parts
                                   failed  parts    rate
       these parts                     36    100  36.00%
       with another machine            15    100  15.00%
       all other parts                 15    100  15.00%
       shared with earlier causes       0      0       -

    Where the failures are
                    failed  parts     rate  excess
       cause 1          40     40  100.00%      34
       cause 2          36    100   36.00%      21
       unexplained      15    100   15.00%       -
    Stopped at --top 2.

    """
  text = "machine,lot,result\n" + "M3,L1,fail\n".repeat(40) + lucky_lot
  expect_causes("--min-parts 5 --top 2", text, expected)
}

test "it passes over more findings than --top would list" with scenarios {
  var text = "machine,lot,result\n"
  for lot in 10..22 {
    text.add("M1,L{lot},fail\n".repeat(3) + "M2,L{lot},fail\n".repeat(2))
  }

  text.add("M1,,fail\n".repeat(117) + "M1,,pass\n".repeat(347))
  text.add("M2,,fail\n".repeat(83) + "M2,,pass\n".repeat(393))
  expected = """
    1,000 parts, 260 failed (26.00%)
    Missing lot: 940 parts

    1. machine=M1
       strength 11.0, 1.43 times the failure rate of all other parts
                             failed  parts    rate
       these parts              153    500  30.60%
       with another machine     107    500  21.40%
       all other parts          107    500  21.40%

    Where the failures are
                    failed  parts    rate  excess
       cause 1         153    500  30.60%      46
       unexplained     107    500  21.40%       -
    Stopped at --top 1.

    """
  expect_causes("--min-parts 5 --top 1", text, expected)
}

const causes_with_gaps = "machine,lot,result\n"
  + ",,\n"
  + ",L2,fail\n".repeat(3)
  + "M1,,fail\n".repeat(2)
  + "M1,L1,fail\n".repeat(12)
  + "M1,L2,\n".repeat(2)
  + "M1,L2,fail\n".repeat(4)
  + "M2,#N/A,pass\n".repeat(3)
  + "M2,L1,pass\n".repeat(30)
  + "M2,L2,fail\n".repeat(4)
  + "M2,L2,pass\n".repeat(2)
  + "M3,L1,pass\n".repeat(10)
  + "N/A,L1,fail\n"
  + "N/A,L1,pass\n"

test "a part isn't set aside for a missing value" with scenarios {
  expected = """
    72 parts, 26 failed (36.11%)
    Left out: 3 parts with no result
    Missing machine: 5 parts
    Missing lot: 5 parts

    1. machine=M1
       strength 48.9, 6.75 times the failure rate of all other parts
                             failed  parts     rate
       these parts               18     18  100.00%
       with another machine       4     49    8.16%
       all other parts            8     54   14.81%

    2. lot=L2
       among the 54 parts that earlier causes leave
       strength 26.2, 35.00 times the failure rate of all other parts
                                   failed  parts     rate
       these parts                      7      9   77.78%
       with another lot                 1     42    2.38%
       all other parts                  1     45    2.22%
       shared with earlier causes       4      4  100.00%

    Where the failures are
                    failed  parts     rate  excess
       cause 1          18     18  100.00%      18
       cause 2           7      9   77.78%       7
       unexplained       1     45    2.22%       -
    Stopped, as no finding is left.

    """
  expect_causes(few, causes_with_gaps, expected)
}

const causes_with_twins = "machine,operator,shift,lot,result\n"
  + "M1,Ann,day,L1,fail\n".repeat(12)
  + "M1,Ann,day,L2,fail\n".repeat(4)
  + "M1,Ann,night,L1,fail\n".repeat(6)
  + "M2,Bob,night,L2,fail\n".repeat(7)
  + "M2,Bob,night,L2,pass\n".repeat(3)
  + "M2,Cy,day,L1,pass\n".repeat(15)
  + "M3,Bob,day,L1,pass\n".repeat(15)
  + "M3,Cy,day,L1,pass\n".repeat(25)

test "a cause's twins go by the parts that are left" with scenarios {
  expected = """
    87 parts, 29 failed (33.33%)

    1. machine=M1
       strength 66.3, 9.29 times the failure rate of all other parts
                             failed  parts     rate
       these parts               22     22  100.00%
       with another machine       7     65   10.77%
       all other parts            7     65   10.77%
       Same parts: operator=Ann

    2. shift=night
       among the 65 parts that earlier causes leave
       strength 32.2, and no other part failed
                                   failed  parts     rate
       these parts                      7     10   70.00%
       with another shift               0     55    0.00%
       all other parts                  0     55    0.00%
       shared with earlier causes       6      6  100.00%
       Same parts: lot=L2

    Where the failures are
                    failed  parts     rate  excess
       cause 1          22     22  100.00%      22
       cause 2           7     10   70.00%       7
       unexplained       0     55    0.00%       -
    Stopped, as no finding is left.

    """
  expect_causes(few, causes_with_twins, expected)
}

const small_second_cause = "machine,lot,result\n"
  + "M1,L1,fail\n".repeat(14)
  + "M1,L2,fail\n".repeat(6)
  + "M2,L1,pass\n".repeat(36)
  + "M2,L2,fail\n".repeat(4)

test "the minimums go by the parts that are left" with scenarios {
  expected = """
    60 parts, 24 failed (40.00%)

    1. machine=M1
       strength 54.8, 10.00 times the failure rate of all other parts
                             failed  parts     rate
       these parts               20     20  100.00%
       with another machine       4     40   10.00%
       all other parts            4     40   10.00%

    Where the failures are
                    failed  parts     rate  excess
       cause 1          20     20  100.00%      18
       unexplained       4     40   10.00%       -
    Stopped, as no finding is left.

    """
  expect_causes(few, small_second_cause, expected)
}

const half_a_failure = "machine,result\n"
  + "M1,fail\n".repeat(29)
  + "M1,pass\n".repeat(7)
  + "M2,fail\n".repeat(3)
  + "M2,pass\n".repeat(21)
  + "M3,fail\n".repeat(3)
  + "M3,pass\n".repeat(21)

test "an excess of 24.5 is written as 25" with scenarios {
  expected = """
    84 parts, 35 failed (41.67%)

    1. machine=M1
       strength 42.5, 6.44 times the failure rate of all other parts
                             failed  parts    rate
       these parts               29     36  80.56%
       with another machine       6     48  12.50%
       all other parts            6     48  12.50%

    Where the failures are
                    failed  parts    rate  excess
       cause 1          29     36  80.56%      25
       unexplained       6     48  12.50%       -
    Stopped, as no finding is left.

    """
  expect_causes("", half_a_failure, expected)
}

const no_cause = "machine,shift,result\n"
  + "M1,day,fail\n".repeat(3)
  + "M1,day,pass\n".repeat(7)
  + "M1,night,fail\n"
  + "M1,night,pass\n".repeat(9)
  + "M2,day,fail\n"
  + "M2,day,pass\n".repeat(9)
  + "M2,night,pass\n".repeat(10)

test "the last table is written even if there's no cause" with scenarios {
  expected = """
    40 parts, 5 failed (12.50%)

    Where the failures are
                    failed  parts    rate  excess
       unexplained       5     40  12.50%       -
    Stopped at machine=M1 + shift=day, which could be chance.

    """
  expect_causes(few, no_cause, expected)
}

test "so it is if there are no parts" with scenarios {
  expected = """
    0 parts, 0 failed

    Where the failures are
                    failed  parts  rate  excess
       unexplained       0      0     -       -
    Stopped, as no finding is left.

    """
  expect_causes("", "machine,shift,result\n", expected)
}

test "--top is the reason for stopping, even if another applies too" with scenarios {
  text = each(two_causes, causes_with_twins)
  with_tool(() => {
    expect full_report("--causes --top 2", text).ends_with("\nStopped at --top 2.\n")
  })
}

test "--causes goes by the other options" with scenarios {
  text = "serial,machine,region,verdict\n"
    + "x,M1,EU,scrap\n".repeat(30)
    + "y,M2,NA,scrap\n".repeat(12)
    + "y,tbd,EU,scrap\n".repeat(14)
    + "z,M2,EU,\n".repeat(200)
    + ",,,\n"
  options = `--causes --ignore serial --result verdict --fail scrap --pass "" --missing tbd`
  with_tool(() => {
    write_file("parts.csv", text)
    expect titles("{options} --not-missing NA --min-parts 12 --max-size 1 parts.csv")
      == ["machine=M1", "region=NA"]
    expect titles("{options} --min-parts 12 parts.csv") == ["machine=M1"]
  })
}

test "a cause's twins and the line that stops can't send control characters" with scenarios {
  header = "a\u{1b},b\u{1b},result\n"
  rows = "\u{7},\u{7},fail\ny,y,pass\n"
  with_tool(() => {
    chance = full_report("--causes", header + rows)
    expect chance.ends_with("Stopped at a\u{fffd}=\u{fffd}, which could be chance.\n")
    twins = full_report("--causes", header + rows.repeat(20))
    expect twins.contains("   Same parts: b\u{fffd}=\u{fffd}\n") and not twins.contains("\u{1b}")
  })
}
