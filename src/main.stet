// badparts [OPTIONS] [FILE]
//
// Reads inspected parts from a CSV file or standard input, and prints the combinations of
// circumstances that are most strongly associated with failure.
import cli
import io
import system
import unicode
import ./block { Block }
import ./causes
import ./counts { Minimum }
import ./goal { CombinationSize, Goal }
import ./index { Index }
import ./reading
import ./report
import ./search
import ./sheet { Header, Layout, Problem, Sheet, Wanted }
import ./vocabulary { Vocabulary, Word, is_blank }

type Positive = Int where it >= 1
type NotBlank = Text where not is_blank(it), "can't be blank, since a blank is always missing"
type ColumnAndValue = Text where it.has('='), "has to be written as COLUMN=VALUE"

// Finds the combinations of machine, shift, material and so on that are associated with defects.
// FILE is CSV, with a header and a row for each inspected part. One column is the result, and each
// of the others is a kind of circumstance.
//
// A cell is missing if it's blank, or is one of the usual words: NA, N/A, NaN, null, unknown, ?, -,
// and a spreadsheet's #N/A, #REF!, #VALUE!, #NAME?, #DIV/0!, #NUM! and #NULL!. Other text that
// begins with # is a value.
//
// Words match in any ASCII case, and without spaces around them, but values keep their own case.
// --not-missing outranks the usual words and --missing. It has no effect on the column of results,
// or on a word that wasn't missing anyway, and can't be given a blank, which is always missing.
//
// A row in which every cell is blank is left out, whatever --pass and --fail say. Anything but
// spaces in any cell, even an ignored one, makes it an ordinary row.
//
// If quotes join several lines into one row, there's a warning. It may be a real note, or two stray
// quotes may have swallowed the rows between them.
//
// The strongest findings are often variations on one cause, and --causes tells causes apart. Cause
// 1 is the first finding with no warning about chance. Its parts are set aside, cause 2 is found in
// the same way among those that are left, and so on. It stops at --top causes, when no finding is
// left, or when all that are left could be chance. "Shared with earlier causes" counts a cause's
// parts that were already set aside, and "Same parts" names an equally short combination that could
// be the real cause. The last table gives each cause's excess, which is its failures less those
// that its parts would have at the unexplained rate.
//
// For example, to find up to three causes: badparts --causes --top 3 --ignore serial parts.csv
//
// --only chooses the parts that have a value in a column, and skips the others. The report is then
// about the chosen parts, and says how many were skipped. It's split at the first =, and the column
// may be an ignored one, but not the column of results. The value's case matters, and missing
// information never matches. Repeat it for different columns, and a part must have all the values.
//
// For example, to see M03's nights: badparts --only machine=M03 --only shift=night parts.csv
data Options {
  file: cli.FileOrDash?,          // the parts, which are otherwise read from standard input
  min_parts: Positive = 30,       // the fewest parts that a finding may have
  min_failures: Positive = 5,     // the fewest failures that a finding may have
  max_size: CombinationSize = 4,  // the most circumstances to combine
  top: Positive = 10,             // how many findings or causes to print
  causes: Bool,                   // tell separate causes apart, and say where the failures are
  only: List<ColumnAndValue>,     // choose the parts that have this value, and skip the others
  result: Text = "result",        // the column that has the results
  ignored: List<Text>,            // a column not to search
  failed: List<Text>,             // a result that means failure, in place of "fail"
  passed: List<Text>,             // a result that means a pass, in place of "pass"
  missing: List<Text>,            // a word for missing information, as well as the usual ones
  not_missing: List<NotBlank>,    // a word that's an ordinary value in columns of circumstances
}

Options is cli.Cli {
  file as "FILE",
  only as "--only COLUMN=VALUE",
  result as "--result COLUMN",
  ignored as "--ignore COLUMN",
  failed as "--fail WORD",
  passed as "--pass WORD",
  missing as "--missing WORD",
  not_missing as "--not-missing WORD"
}

fn Options.layout(self) -> Layout {
  // Whatever the options are, a word only stops being missing if --not-missing names it.
  spec words = result.vocabulary
  claim every word in Vocabulary {}.missing { words.missing.has(word) }
  claim every option in @missing {
    any word in words.missing { word == unicode.trim(option) }
  }

  claim every word in words.not_missing {
    any option in @not_missing { word == unicode.trim(option) }
  }

  var vocabulary = Vocabulary { not_missing: @not_missing.map(word => word_of(word)) }
  if not @failed.is_empty() { vocabulary.failed = @failed.map(word_of) }
  if not @passed.is_empty() { vocabulary.passed = @passed.map(word_of) }
  vocabulary.missing.append(@missing.map(word_of))
  only = @only.map(option => wanted_by(option))
  Layout { result: word_of(@result), ignored: @ignored.map(word_of), only, vocabulary }
}

fn wanted_by(option: ColumnAndValue) -> Wanted {
  (column, some(value)) = option.cut('=') else panic("it has an =")
  Wanted { column: word_of(column), value: word_of(value) }
}

fn word_of(option: Str) -> Word { unicode.trim(option) }

fn Options.goal(self) -> Goal {
  minimum = Minimum { parts: @min_parts, failures: @min_failures }
  Goal { minimum, max_size: @max_size, places: @top }
}

fn read_text(text: Str, layout: Layout, min_failures: Int) -> (Header, List<Block>) {
  sheet = Sheet.open(text, layout)
  (sheet.header, reading.read_blocks(sheet, min_failures))
}

fn report_on(header: Header, take blocks: List<Block>, goal: Goal, by_cause: Bool) -> Text {
  index = Index.build(header.headings, blocks, goal.minimum)
  if by_cause {
    return report.write_causes(index, header.choices, causes.find(index, goal))
  }

  report.write(index, header.choices, search.top_findings(index, goal), goal)
}

// Returns none for a pipe or the like, and for a file that can't be opened.
fn open_file(path: Path?) -> io.File? {
  {
    named = path else return io.open_stdin()
    if io.stat(named)?.kind == :file { some(io.open(named)) } else { none }
  } catch _ {
    none
  }
}

type NotUtf8 {}

fn read_input(path: Path?, layout: Layout, min_failures: Int) -> (Header, List<Block>) {
  layout.check_choices()
  file = open_file(path)
  if file is some(opened) and take reading.read_file(opened, layout, min_failures) is some(parts) {
    return parts
  }

  // Unlike a Reader, a File starts again if it's rewritten while it's being read.
  input = if file is some(opened) { opened.read_all() } else { io.reader_or_stdin(path).read_all() }
  read_text(input.utf8() else fail NotUtf8 {}, layout, min_failures)
}

table Failure  | exit_code: u8 {
  invalid_data | 1
  cannot_start | 2
  output_lost  | 3
}

fn stop(failure: Failure, message: Str) -> u8 {
  io.report(failure.exit_code, "badparts: {system.unquoted_line(message)}")
}

fn main() -> u8 {
  options = cli.read<Options>("badparts") catch e { return cli.report(e) }
  layout = options.layout()
  if layout.vocabulary.ambiguous_word() is some(word) {
    return stop(:cannot_start, "\"{word}\" can't mean both a pass and a failure")
  }

  (header, blocks) = read_input(options.file?.path(), layout, options.min_failures) catch e {
    return match e {
      io.Error(error) => stop(:cannot_start, "{error}")
      NotUtf8(_) => stop(:invalid_data, "the input isn't UTF-8 text")
      Problem(problem) => {
        is_bad_option = problem is :chosen_twice(_) | :chosen_by_result(_)
        stop(if is_bad_option { :cannot_start } else { :invalid_data }, problem.message())
      }
    }
  }

  // This comes first, so that it's given even if only the start of the report is read.
  if reading.joined_rows(header, blocks) is some(joined) {
    io.print_error("badparts: {report.write_warning(joined)}")
  }

  output = report_on(header, blocks, options.goal(), options.causes)
  io.with_stdout(add => add(output)) catch e {
    return stop(:output_lost, "the output is incomplete: {e}")
  }

  0
}
