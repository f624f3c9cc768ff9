# Notes

## Rules that must always hold
1. Every count in the report is what I'd get by counting the parts myself.
2. Missing information never counts as a match, even for `--only`, and a missing result is never a pass
   or a failure. A word stops being missing only if I say so.
3. I'm never shown a combination when any other with fewer circumstances, even different ones, selects
   exactly the same parts, of those that have a result.
4. No finding has fewer parts, or fewer failures, than the minimum that I chose.
5. No shortcut in the search costs me a finding: I get the strongest ones that there are.
6. A file that can't be understood is refused, and no row is dropped without my being told.
   If quotes join lines into one row, I'm told, from a file or a pipe of any size.
7. Adding blank rows anywhere below the header changes nothing in the report but its "Left out" line,
   whatever the options, and however large the file.
8. Each cause, with its strength and comparisons, is the first finding with no warning about chance
   that I'd get by deleting the earlier causes' rows from the file and running again with the same
   options, less `--causes`, however far down the list it is and whatever `--top` is. So `--causes`
   never stops for chance while a finding without that warning is left.
9. With `--causes`, every part with a result is in exactly one row of the last table, unless `--only`
   skips it, so its failures and parts add up to the summary's.
10. A file like a year's five million parts takes only seconds, with ten causes or with `--only`, and
    no records are copied. Half a minute for ten causes is fine if one search takes several seconds.
    A million parts with 100 options that follow the model, or 100 rare alarms, take seconds at most.
11. With `--only`, each finding and cause, with its counts, is what I'd get from a file of just the
    chosen parts.

## Other rules

### The report
- Of equally strong findings, the shorter comes first, and then the one whose columns and values do.
  The report doesn't depend on the order of the rows or the number of cores.
- Two equally short combinations that select the same parts are both reported.
- "All other parts" is every other part with a result, including those with missing values.
- Control characters in names and values are printed as U+FFFD.

### Causes
- Every combination that qualifies is listed under "Same parts", and none counts towards `--top`.
- Excess is rounded to the nearest whole number, and a half goes up.
- The last line says why it stopped: there are `--top` causes, no finding is left, or all that are left
  could be chance. In that case it names the first, whose parts stay unexplained. No other finding that
  could be chance is mentioned.
- `Stopped at --top 1000.` and `cause 1000` have no comma, as an option and a finding's number don't.

### `--only`
- It's split at its first `=`, and may name an ignored column. A part needs every value that's given,
  and it's no error if none has them.
- It's a bad option to leave out the `=`, to give the column of results, or to give two names that lead
  to the same column, even with the same value. A column that the file lacks is bad data, as for
  `--ignore`.
- The "Only" line has the file's own names for its columns, in the file's order. It counts the parts
  that weren't chosen, with a result or without.
- A column that it names still counts towards the warning about chance, unless it's ignored.

### Words and values
- Spaces around a cell, a column's name or an option's word don't matter, and tabs and Unicode's other
  white space count as spaces. A quoted cell's spaces have to be inside its quotes, or it's bad data.
- Values are otherwise compared exactly, as text, so `m1` isn't `M1`, `7` isn't `7.0`, and measurements
  aren't grouped into ranges.
- Words and columns that are named in options match in any ASCII case. If several columns match, an
  option names the one with its own case, or else the first.
- In the result column, a word given to `--pass` or `--fail` is never missing. So `--pass ""` reads a
  file in which only defects are written down. A word can't be both a pass and a failure.
- `--not-missing` outranks `--missing`, and has no effect on the column of results. A blank is always
  missing as a circumstance, so giving one to `--not-missing` is a bad option.

### Reading the file
- A row is blank only if every cell has nothing but spaces, quoted or not, even in ignored and unnamed
  columns. It still needs the right number of cells, but empty lines are skipped.
- A column with no name isn't searched.
- The separator has to be one that gives a column of results. If several do, it's guessed from the
  first rows that aren't blank. It's chosen once, and neither `--only` nor setting a cause's parts
  aside changes it.
- The warning about quotes comes before the report, and doesn't change the exit status. A file that's
  refused gets none. It gives the first row of several lines, and counts all such rows and their lines,
  including the header, blank and skipped rows, and quotes in ignored columns. A CR with no LF after it
  doesn't end a line.
- A file that's rewritten while it's being read is read again, whole.
