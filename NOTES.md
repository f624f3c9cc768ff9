# Notes

## Open questions
- **What makes a combination "strongest"?** SPEC.md doesn't say. Ranking by failure rate would put
  small, lucky groups first, so findings are ranked by the G statistic, which weighs both how much
  more often the parts fail and how many of them there are.
- **What is "simpler"?** It's taken to mean fewer circumstances, whichever they are. If lot L7 went
  to exactly the parts that machine M1 made at night, L7 is reported and the pair isn't. Two equally
  short combinations that select the same parts are both reported, as either could be the cause.
- **Should near-copies of a finding be hidden?** A strong cause also lifts its wider and narrower
  relatives, which can fill the list above a second, weaker cause. SPEC.md omits only exact twins, so
  they stay. The comparisons show which circumstances add nothing, and `--top` shows more. But of
  the three causes that slow/year.py plants, the default ten places show one: the others come 29th
  and 170th. The alternative is to hide a finding that a stronger one explains.
- **Should the warning about chance allow for runs of failures?** It assumes that parts fail
  independently. When they failed in random runs of ten, with no cause, the first finding had no
  warning in 183 of 200 files, against 1 of 200 without runs. Allowing for that needs the parts'
  order or times.
- **Should a repeated serial number be a part?** Each row is one. So an export that's included twice
  doubles every count, and can take the warning off a lucky finding.
- **Should a last row with no line ending be refused?** It's accepted, as CSV allows. So a file that
  was cut short, or is still being written, gets a report on the rows that are there, and a last cell
  of `L17` may be read as `L1`. Refusing it would catch most of those, and some good files too.

## Rules that must always hold
1. Every count in the report is what I'd get by counting the parts myself.
2. Missing information never counts as a match, and a missing result is never a pass or a failure.
   A word stops being missing only if I say so.
3. I'm never shown a combination when a simpler one selects exactly the same parts.
4. No finding has fewer parts, or fewer failures, than the minimum that I chose.
5. No shortcut in the search costs me a finding: I get the strongest ones that there are.
6. A file that can't be understood is refused, and no row is dropped without my being told.
7. Adding blank rows anywhere below the header changes nothing in the report but its "Left out" line,
   whatever the options, and however large the file.

## Other rules
- Spaces around a cell, a column's name or an option's word don't matter. Values are otherwise
  compared exactly, as text, so `m1` isn't `M1`, `7` isn't `7.0`, and measurements aren't grouped
  into ranges. A quoted cell's spaces have to be inside its quotes, or the file is bad data.
- Words for results and for missing information, and columns named in options, match in any ASCII case.
  If several columns match, an option names the one with its own case, or else the first.
- In the result column, a word given to `--pass` or `--fail` is never missing. So `--pass ""` reads a
  file in which only defects are written down. A word can't be both a pass and a failure.
- Each row is a part, even if its serial number is repeated. A column with no name isn't searched.
- The separator has to be one that gives a column of results. If several do, it's guessed from the
  first rows that aren't blank.
- A row with too many or too few cells, or a repeated column name, makes the whole file bad data.
- Parts with no result are ignored in deciding whether two combinations select the same parts.
- Of equally strong findings, the shorter comes first, and then the one whose columns and values do.
  The report doesn't depend on the order of the rows or the number of cores.
- Control characters in names and values are printed as U+FFFD.
- A file that's rewritten while it's being read is read again, whole.
- If a check on the search's own work fails, the run stops with no report, and doesn't correct it.
