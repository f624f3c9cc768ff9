// Input that has to be refused, and the advice that comes with that.
import tasks
import server/scenarios { run_command, write_file }
import /src/counts { Minimum }
import /src/goal { Goal }
import /src/main { analyze, refusal, sample, three_parts, with_tool }
import /src/model { Factory }
import /src/sheet { Layout }

const usual_advice =
  "name it with --pass or --fail, or with both --missing and --not-missing to leave those parts out"

// Each choice in the advice is some options, which are all given the word.
fn advised_choices(message: Str) -> List<List<Text>> {
  (_, some(advice)) = message.trim_suffix(")\n").cut_last('(') else panic("there's advice")
  advice.split_text(" or ")
    .flat_map(choice => choice.split(',').list())
    .map(choice => choice.words().filter(word => word.starts_with("--")).map(word => "{word}"))
    .filter(options => not options.is_empty())
}

test "bad data exits with 1, and prints no findings" with scenarios {
  with_tool(() => {
    expect run_command("") == refusal(1, "the input is empty")
    expect run_command("parts.csv --result leak") == refusal(1, "no column is named \"leak\"")
    expect run_command("", input: sample + "M1,day,scrap\n")
      == refusal(1, "line 125: unknown result \"scrap\" ({usual_advice})")
  })
}

test "a row with too few cells is refused by its line, counting empty ones" with scenarios {
  with_tool(text: "machine,shift,result\nM1,day,pass\n\nM2,fail\nM1,night,fail\n", scene: () => {
    expect run_command("parts.csv")
      == refusal(1, "line 4: a row has a different number of cells than the header")
  })
}

test "a blank row with the wrong number of cells is bad data" with scenarios {
  input = "a,b,result\n1,2,fail\n{each(" ", ",", ",,,")}\n"
  with_tool(() => {
    expect run_command(`--pass ""`, input: input)
      == refusal(1, "line 3: a row has a different number of cells than the header")
  })
}

test "a column's name can't be repeated, even with spaces around it" with scenarios {
  with_tool(text: "lot,machine, lot ,result\nL1,M1,L2,pass\n", scene: () => {
    expect run_command("parts.csv") == refusal(1, "line 1: two columns have the same name")
  })
}

test "a mistake in a skipped row is still bad data" with scenarios {
  input = three_parts + each("M2,day,scrap\n", "M2,pass\n", "M2,5\" bolt,pass\n")
  with_tool(() => {
    refused = run_command("", input: input)
    expect refused.exit_code == 1 and run_command("--only machine=M1", input: input) == refused
  })
}

test "an unknown result's message says how to leave out just those parts" with scenarios {
  with_tool(() => {
    write_file("parts.csv", "machine,result\n1,0\n2,1\n1,2\n")
    expect run_command("--pass 0 --fail 1 parts.csv")
      == refusal(1, "line 4: unknown result \"2\" ({usual_advice})")
  })
}

test "no advice about an unknown result changes another column" (factory: Factory) with scenarios {
  // The stray result is also a value, in any of the columns.
  word = each("0", "1")
  text = model.csv_of(factory.parts())
  usual = "--min-parts 1 --min-failures 1 --pass pass --fail fail"
  with_tool(() => {
    input = text + "1,0,1,0,1,{word}\n"
    reports = advised_choices(run_command(usual, input: input).stderr).map(options => {
      run_command("{usual} {options.map(option => "{option} {word}").join(" ")}", input: input)
    })

    mended = ["pass", "fail", ""].map(result => {
      run_command(usual, input: text + "1,0,1,0,1,{result}\n")
    })

    expect reports == mended
  })
}

// Changes one byte of a valid input, or truncates the input there.
test "damaged input doesn't hang or crash the program" (position: u16, new_byte: u8?) {
  var input = copy "\u{feff}a,b,result\r\n\"1,\n\"\"\",é,fail\n\n2,,pass\n2,é,\n2,é,fail".bytes
  at = Int(position) % input.size
  if new_byte is some(byte) { input[at] = byte } else { input.truncate(at) }
  goal = Goal { minimum: Minimum { parts: 1, failures: 1 }, max_size: 4, places: 10 }
  _ = tasks.isolated(
    limits: tasks.Limits { cpu: :total(1s), memory: 1 << 28 },
    () => analyze(input.utf8_lossy(), Layout {}, goal) catch problem { problem.message() },
  )
}
