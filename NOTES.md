# Notes

## Open questions
None.

## Rules that must always hold
1. Every count in the report is what I'd get by counting the parts myself.
2. Missing information never counts as a match, and a missing result is never a pass or a failure.
   A word stops being missing only if I say so.
3. I'm never shown a combination when a simpler one selects exactly the same parts.
4. No finding has fewer parts, or fewer failures, than the minimum that I chose.
5. No shortcut in the search costs me a finding: I get the strongest ones that there are.
6. A file that can't be understood is refused, and no row is dropped without my being told.
   If quotes join lines into one row, I'm told, from a file or a pipe of any size.
7. Adding blank rows anywhere below the header changes nothing in the report but its "Left out" line,
   whatever the options, and however large the file.
8. Each cause, with its strength and comparisons, is the first finding with no warning about chance
   that I'd get by deleting the earlier causes' rows from the file and running again with the same
   options, less `--causes`, however far down the list it is and whatever `--top` is. So `--causes`
   never stops for chance while a finding without that warning is left.
9. With `--causes`, every part with a result is in exactly one row of the last table, unless `--only`
   skips it, so its failures and parts add up to the summary's.
10. A file like a year's five million parts takes only seconds, with ten causes or with `--only`, and
    no records are copied. Half a minute for ten causes is fine if one search takes several seconds.
    A million parts with 100 options that follow the model, or 100 rare alarms, take seconds at most.
11. With `--only`, each finding and cause, with its counts, is what I'd get from a file of just the
    chosen parts.

## Other rules
- Strength is the G statistic, and findings are ranked by it.
- "Simpler" means any combination with fewer circumstances. If lot L7 went to exactly the parts that
  machine M1 made at night, L7 is reported and the pair isn't. Two equally short combinations that
  select the same parts are both reported, as either could be the cause.
- The ordinary report keeps a finding's near-copies. `--causes` is the way to see past them.
- A part that matches several causes belongs to the first. In a later one's table, it's counted only
  under "shared with earlier causes".
- `Stopped at --top 1000.` and `cause 1000` have no comma, as an option and a finding's number don't.
- The warning about chance assumes that parts fail independently.
- `--only lot=NA` and `--only lot=` choose no parts, by rule 2. With `--not-missing NA`, the first does.
- The "Only" line has the file's own names for its columns, in the file's order.
- `--only` gives a column twice if two names lead to the same one, even with the same value. So
  `machine` and `MACHINE` are only allowed together if the file has both.
- A column that `--only` names still counts towards the warning about chance, unless it's ignored.
- Spaces around a cell, a column's name or an option's word don't matter. Values are otherwise
  compared exactly, as text, so `m1` isn't `M1`, `7` isn't `7.0`, and measurements aren't grouped
  into ranges. A quoted cell's spaces have to be inside its quotes, or the file is bad data.
- Tabs and Unicode's other white space count as spaces, around a cell and in a blank row.
- Words for results and for missing information, and columns named in options, match in any ASCII case.
  If several columns match, an option names the one with its own case, or else the first.
- In the result column, a word given to `--pass` or `--fail` is never missing. So `--pass ""` reads a
  file in which only defects are written down, though a blank row still has no result. A word can't
  be both a pass and a failure.
- Repeated serial numbers are separate parts, and a last row with no line ending is accepted.
- A column with no name isn't searched.
- The separator has to be one that gives a column of results. If several do, it's guessed from the
  first rows that aren't blank. It's chosen once, and neither `--only` nor setting a cause's parts
  aside changes it.
- A row with too many or too few cells, or a repeated column name, makes the whole file bad data.
- Parts with no result are ignored in deciding whether two combinations select the same parts.
- Of equally strong findings, the shorter comes first, and then the one whose columns and values do.
  The report doesn't depend on the order of the rows or the number of cores.
- The warning about quotes comes before the report. A blank row counts towards it if one of its cells
  has a line ending inside. A CR with no LF after it doesn't end a line.
- Control characters in names and values are printed as U+FFFD.
- A file that's rewritten while it's being read is read again, whole.
- If a check on the search's own work fails, the run stops with no report, and doesn't correct it.
